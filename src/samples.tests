// Helpers that the other tests share.
import time { Date }
import ./decision { decide }
import ./eligibility { judge }
import ./facts {
  Event, IncomeCertificate, MaritalChange, MaritalEvent, Name, Paper, Pensioner, Period, Rate,
  Relation, Relative, Rupees,
}
import ./family { Family }
import ./scheme { Class, Scheme }
import ./timeline { timeline_of }
import ./verdict { Verdict }
import ./wording { timeline_text }

pub const sample_scheme_json: [u8] = embed "../examples/scheme.json"
pub const sample_family_json: [u8] = embed "../examples/family.json"

// The family of Ram, who died on 2026-03-15. `relatives` is the inside of a JSON list.
pub fn family_of(relatives: Str) -> Family {
  pensioner = `{"name": "Ram", "death": {"on": "2026-03-15", "certified": true}}`
  Family.from_json(`{"pensioner": ` + pensioner + `, "relatives": [` + relatives + "]}")
}

// Ram's death is certified, and his one rate starts on the next day.
pub fn ram(monthly: Rupees = 9000, died: Str = "2026-03-15") -> Pensioner {
  from = date(died).plus_days(1) else panic("the calendar goes on after {died}")
  Pensioner { name: "Ram", death: certified(died), rates: [Rate { from, monthly }] }
}

pub fn ram_without_death_certificate() -> Pensioner {
  Pensioner { ..ram(), death: Event { on: ram().death.on } }
}

pub fn family_with(relatives: List<Relative>) -> Family { Family(ram(), relatives) }

// A wife with her proof of marriage.
pub fn wife(name: Name = "Sita") -> Relative {
  Relative { name, relation: :wife, papers: [Paper { name: "proof of marriage" }] }
}

// A child with a certified birth, and a certificate of no income from 2026-03-01.
pub fn child(name: Name, relation: Relation, born: Str) -> Relative {
  valid = Period { from: date("2026-03-01"), until: none }
  Relative {
    name,
    relation,
    birth: certified(born),
    income_certificates: [IncomeCertificate { monthly: 0, valid }],
  }
}

pub fn date(text: Str) -> Date { Date.parse(text) else panic("{text} isn't a date") }

pub fn sample_scheme() -> Scheme { Scheme.from_json(sample_scheme_json) }
pub fn sample_family() -> Family { Family.from_json(sample_family_json) }

// The sample family, with these changes made to its relatives.
pub fn sample_family_with(change: fn(edit Relative)) -> Family {
  family = sample_family()
  var relatives = family.relatives
  for edit relative in relatives { change(edit relative) }
  Family(family.pensioner, relatives)
}

pub fn certified(day: Str) -> Event { Event { on: date(day), certified: true } }

pub fn became(event: MaritalEvent, day: Str, certified: Bool = true) -> MaritalChange {
  MaritalChange { became: event, on: date(day), certified }
}

// A class with no conditions.
pub const anyone = Class { name: "anyone", relations: [:wife, :daughter], order: :together }

// Judges a relative who has these fields in JSON.
pub fn judged(class: Class, fields: Str, on: Str, relation: Str = "daughter") -> Verdict {
  entry =
    `{"name": "X", "relation": "` + relation + `"` + (if fields.is_empty() { "" } else { ", " })
  family = family_of(entry + fields + "}")
  judge(family.relatives[0], class, family.pensioner, date(on))
}

// The timeline as it's printed.
pub fn timeline_lines(family: Family, scheme: Scheme = sample_scheme()) -> List<Text> {
  timeline_text(timeline_of(scheme, family)).lines().map(line => copy line)
}

// Writes each award that isn't nothing as paid+held.
pub fn awards(family: Family, on: Str, scheme: Scheme = sample_scheme()) -> Text {
  decide(scheme, family, date(on)).findings
    .filter(finding => not finding.award.is_nothing())
    .map(finding => "{finding.name} {finding.award.paid}+{finding.award.held}")
    .join(", ")
}
