import ./facts { Paper }
import ./samples { certified, date, family_of, sample_family, sample_family_with, sample_scheme }
import ./wording { timeline_text }

fn lines(family: Family, scheme: Scheme = sample_scheme()) -> List<Text> {
  timeline_text(timeline_of(scheme, family)).lines().map(line => copy line)
}

test "a stage begins only when an award changes" {
  expect lines(sample_family())
    == ["from 2026-03-16: Uma 1/2, Sita 1/2", "from 2026-08-14: Mohan 1/2 held, Sita 1/2"]
}

test "the pension passes from a widow to her twins, and then to the mother" {
  family = sample_family_with(relative => match relative.name {
    "Sita" => relative.death = certified("2030-01-31")
    "Lav" | "Kush" => relative.birth = certified("2008-02-29")
    "Kamla" => relative.papers = [
      Paper {
        name: "dependency certificate",
        valid: Period { from: none, until: date("2035-12-31") },
      },
    ]
    else => relative.rejection = certified("2026-01-01")
  })

  expect lines(family) == [
    "from 2026-03-16: Sita 1",
    "from 2030-02-01: Lav 1/2, Kush 1/2",
    "from 2033-03-01: Kamla 1",
    "from 2036-01-01: Kamla 1 held",
  ]
}

test "with no relatives, there's one empty stage" {
  expect lines(family_of("")) == ["from 2026-03-16: nobody"]
}

test "dates beyond the calendar never arrive" {
  var scheme = sample_scheme()
  scheme.groups[0].classes[1].under_age = Int.max_value()
  family = sample_family_with(relative => if relative.name == "Sita" {
    relative.death = certified("9999-12-31")
  })

  expect lines(family, scheme) == ["from 2026-03-16: Mohan 1/2, Sita 1/2"]
}
