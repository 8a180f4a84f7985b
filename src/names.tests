import ./facts { Name, Paper, Pensioner, Relative }
import ./family { Family, InvalidFamily }
import ./report { report_on }
import ./samples { certified, child, date, family_with, sample_scheme }

type Position = Int where 0 <= it <= 20
type Slip = extra_space | no_break_space | joiner | non_joiner | capitals
type Typing = List<(Slip, Position)>

// Returns the name as a clerk might type it, with slips that a reader wouldn't notice.
fn typed(name: Str, slips: Typing) -> Name {
  var letters = name.char_list().map(letter => "{letter}")
  for (slip, position) in slips {
    at = position % (letters.size + 1)
    gap = letters[at..].find_where(letter => letter == " ") else letters.size - at
    match slip {
      :extra_space => letters.insert(at + gap, " ")
      :no_break_space => letters.insert(at + gap, "\u{a0}")
      :joiner => letters.insert(at, "\u{200d}")
      :non_joiner => letters.insert(at, "\u{200c}")
      :capitals => for edit letter in letters[at..] { letter = unicode.upper(letter) }
    }
  }

  letters.join("")
}

fn wife(name: Name) -> Relative { Relative { name, relation: :wife } }

test "nobody can be entered twice, however their name is typed" (first: Typing, second: Typing) {
  name = each("Sita Devi", "लक्ष्मी देवी", "Rene\u{301}e D Souza")
  one = typed(name, first)
  other = typed(name, second)
  refusal = InvalidFamily { name: other, mistake: :repeated_name }
  _ = (if each(true, false) {
    family_with([wife(one), wife(other)])
  } else {
    Family(Pensioner { name: one, death: certified("2026-03-15") }, [wife(other)])
  }) catch e {
    expect e == refusal
    return
  }

  expect false
}

test "how names are typed changes no decision, and they're reported as typed" (
  slips: [Typing; 10],
) {
  var scheme = sample_scheme()
  scheme.groups[0].classes[0].papers = [typed("proof of marriage", slips[0])]
  school_record = typed("school record", slips[1])
  scheme.groups[0].classes[1].papers = [school_record, typed("birth certificate", slips[2])]
  scheme.groups[0].classes[3].papers = [typed("school record", slips[3])]

  sita = Relative {
    ..wife(typed("Sita Devi", slips[4])),
    papers: [Paper { name: typed("proof of marriage", slips[5]) }],
  }

  lav = Relative { ..child("Lav", :son, "2009-01-01"), other_parent: typed("Sita Devi", slips[6]) }
  uma = Relative {
    ..child(typed("Uma Rani", slips[7]), :daughter, "2008-01-01"),
    other_parent: typed("Ram Prasad", slips[8]),
  }

  pensioner = Pensioner { name: typed("Ram Prasad", slips[9]), death: certified("2026-03-15") }
  report = report_on(scheme, Family(pensioner, [sita, lav, uma]), date("2027-01-08"))
  expect report.recipients.map(each => "{each.name} {each.share}") == ["{sita.name} 1/2"]
  expect report.held.map(each => "{each.name} {each.share}") == ["{uma.name} 1/2"]
  expect report.holdups.map(each => each.documents.join(", ")) == [school_record]
  expect report.relatives[1].behind == [sita.name]
}

test "names that a reader can tell apart are different" {
  other = each("SitaDevi", "Sita De vi", "Sita\u{200d}Devi", "Sita Dévi")
  expect family_with([wife("Sita Devi"), wife(other)]).relatives.size == 2
}
