// Helpers that the other tests share.
import time { Date }
import ./family { Family }

pub const sample_scheme_json: [u8] = embed "../examples/scheme.json"

// The family of Ram, who died on 2026-03-15. `relatives` is the inside of a JSON list.
pub fn family_of(relatives: Str) -> Family {
  pensioner = `{"name": "Ram", "death": {"on": "2026-03-15", "certified": true}}`
  Family.from_json(`{"pensioner": ` + pensioner + `, "relatives": [` + relatives + "]}")
}

pub fn date(text: Str) -> Date { Date.parse(text) else panic("{text} isn't a date") }
