import ./account_helpers { account_for }
import ./report { report_on }
import ./samples { date, family_of }
import ./scheme { Scheme }
import ./timeline { timeline_of }

const scheme_json = `
  {"name": "Siblings", "groups": [{"branches": "pooled", "classes": [
    {"name": "disabled", "relations": ["sister"], "order": "together", "min_disability": 40,
     "papers": ["affidavit"]},
    {"name": "single", "relations": ["brother", "sister"], "order": "together",
     "marital_statuses": ["unmarried"]}
  ]}]}
  `

// Asha is paid as a single sister, and would have the whole pension as a disabled one.
const asha_and_dev = `
  {"name": "Asha", "relation": "sister", "disability": {}},
  {"name": "Dev", "relation": "brother"}
  `

fn printed(relatives: Str) -> Text {
  report_text(report_on(Scheme.from_json(scheme_json), family_of(relatives), date("2027-01-08")))
}

test "someone who is both paid and has a share held is listed for each, with their documents" {
  expect printed(asha_and_dev) == """
    Survivor's pension of Ram on 2027-01-08
    Under: Siblings

    Paid now
      Asha: 1/2, as single

    Held
      Asha: 1/2, as disabled

    Documents holding up the decision
      Asha: disability certificate, affidavit

    Next in line
      after Asha: Dev 1

    Each relative
      Asha, sister: eligible
        disabled: awaits disability certificate, affidavit
        single: yes
      Dev, brother: eligible, behind Asha
        single: yes

    """
}

test "a timeline shows what's paid apart from what's held" {
  family = family_of(asha_and_dev + `, {"name": "Om", "relation": "brother"}`)
  expect timeline_text(timeline_of(Scheme.from_json(scheme_json), family))
    == "from 2026-03-16: Asha 1/3 and 2/3 held\n"
}

test "each reason for a refusal is put into words" {
  sisters = `
    {"name": "Uma", "relation": "sister",
     "birth": {"on": "2027-02-01", "certified": true},
     "rejection": {"on": "2026-05-01", "certified": true},
     "disability": {"certificates": [{"percent": 39}]}},
    {"name": "Asha", "relation": "sister",
     "marital_changes": [{"became": "married", "on": "2020-01-01", "certified": true},
                         {"became": "divorced", "on": "2026-04-01", "certified": true}]}
    `
  expect printed(sisters).ends_with("""
      Uma, sister: ineligible
        disabled: no (not yet born; claim rejected from 2026-05-01; disability is only 39%)
        single: no (not yet born; claim rejected from 2026-05-01)
      Asha, sister: ineligible
        disabled: no (no disability claimed)
        single: no (divorced)

    """)
}

test "an account with no relatives has only its people and its months" {
  expect account_text(account_for([], "2026-03-31")) == """
    Survivor's pension of Ram from 2026-03-16 through 2026-03-31, in rupees
    Under: Sample family pension scheme

    Each person
      nobody

    Each month
      2026-03: pension 4645.16, unallotted 4645.16

    """
}
