import json
import ./facts { Name, Paper, Pensioner }
import ./family { Family }
import ./mistakes { InvalidFamily }
import ./report { report_on }
import ./samples {
  child, date, family_with, ram, sample_family_json, sample_scheme, sample_scheme_json, wife,
}
import ./scheme { Scheme }
import ./wording { report_text }

type Position = Int where 0 <= it <= 20
type Slip = extra_space | no_break_space | joiner | non_joiner | capitals
type Typing = List<(Slip, Position)>

// Returns the name as a clerk might type it, with slips that a reader wouldn't notice.
fn typed(name: Str, slips: Typing) -> Name {
  var letters = name.char_list().map(letter => "{letter}")
  for (slip, position) in slips {
    at = position % (letters.size + 1)
    gap = letters[at..].find_where(letter => letter == " ") else letters.size - at
    match slip {
      :extra_space => letters.insert(at + gap, " ")
      :no_break_space => letters.insert(at + gap, "\u{a0}")
      :joiner => letters.insert(at, "\u{200d}")
      :non_joiner => letters.insert(at, "\u{200c}")
      :capitals => for edit letter in letters[at..] { letter = unicode.upper(letter) }
    }
  }

  letters.join("")
}

test "nobody can be entered twice, however their name is typed" (first: Typing, second: Typing) {
  name = each("Sita Devi", "लक्ष्मी देवी", "Rene\u{301}e D Souza")
  one = typed(name, first)
  other = typed(name, second)
  var pensioner = ram(), relatives: List<Relative> = [wife(other)]
  if each(true, false) { relatives.insert(0, wife(one)) } else { pensioner.name = one }
  expect Family(pensioner, relatives) fails refusal
    and refusal == InvalidFamily { name: other, mistake: :repeated_name }
}

test "how names are typed changes no decision, and they're reported as typed" (
  slips: [Typing; 10],
) {
  var scheme = sample_scheme()
  scheme.groups[0].classes[0].papers = [typed("proof of marriage", slips[0])]
  school_record = typed("school record", slips[1])
  scheme.groups[0].classes[1].papers = [school_record, typed("birth certificate", slips[2])]
  scheme.groups[0].classes[3].papers = [typed("school record", slips[3])]

  sita = Relative {
    ..wife(typed("Sita Devi", slips[4])),
    papers: [Paper { name: typed("proof of marriage", slips[5]) }],
  }

  lav = Relative { ..child("Lav", :son, "2009-01-01"), other_parent: typed("Sita Devi", slips[6]) }
  uma = Relative {
    ..child(typed("Uma Rani", slips[7]), :daughter, "2008-01-01"),
    other_parent: typed("Ram Prasad", slips[8]),
  }

  pensioner = Pensioner { ..ram(), name: typed("Ram Prasad", slips[9]) }
  report = report_on(scheme, Family(pensioner, [sita, lav, uma]), date("2027-01-08"))
  expect report.recipients.map(each => "{each.name} {each.share}") == ["{sita.name} 1/2"]
  expect report.held.map(each => "{each.name} {each.share}") == ["{uma.name} 1/2"]
  expect report.holdups.map(each => each.documents.join(", ")) == [school_record]
  expect report.relatives[1].behind == [sita.name]
}

test "names that a reader can tell apart are different" {
  other = each("SitaDevi", "Sita De vi", "Sita\u{200d}Devi", "Sita Dévi")
  expect family_with([wife("Sita Devi"), wife(other)]).relatives.size == 2
}

test "a name that shows nothing is refused, in a family or a scheme" {
  blank = each("\u{200d}", "\u{200b} \u{ad}")
  if each(true, false) {
    name = each("Kamla", "Ram Prasad", "proof of marriage")
    expect Family.from_json(sample_family_json.replace(name, blank)) fails json.Error { .. }
  } else {
    name = each("Sample family pension scheme", "child under 25", "proof of marriage")
    expect Scheme.from_json(sample_scheme_json.replace(name, blank)) fails json.Error { .. }
  }
}

test "no default-ignorable character is a name, with or without spaces" {
  // These are the ranges in Unicode's DerivedCoreProperties.txt.
  ranges: List<(u32, u32)> = [
    (0xad, 0xad),
    (0x34f, 0x34f),
    (0x61c, 0x61c),
    (0x115f, 0x1160),
    (0x17b4, 0x17b5),
    (0x180b, 0x180f),
    (0x200b, 0x200f),
    (0x202a, 0x202e),
    (0x2060, 0x206f),
    (0x3164, 0x3164),
    (0xfe00, 0xfe0f),
    (0xfeff, 0xfeff),
    (0xffa0, 0xffa0),
    (0xfff0, 0xfff8),
    (0x1bca0, 0x1bca3),
    (0x1d173, 0x1d17a),
    (0xe0000, 0xe0fff),
  ]
  for (first, last) in ranges {
    for code in first..=last {
      c = Char.of(code) else panic("each is a character")
      expect Name.of("{c}") is none and Name.of(" {c}\u{a0}{c}\u{3000}") is none
    }
  }
}

test "a name with something to see in it is accepted, and printed as entered" {
  family = Family.from_json(sample_family_json.replace(`"name": "Sita"`, `"name": "Sita\u200d"`))
  expect report_text(report_on(sample_scheme(), family, date("2027-01-08")))
    .contains("Paid now\n  Sita\u{200d}: 1/2")
}
