import ./account { Account }
import ./account_helpers { account_for, balances, holdups, payment }
import ./facts { MaritalChange, Relative }
import ./family { InvalidFamily }
import ./samples { became, child, family_with, sample_scheme, wife }
import ./timeline { timeline_of }
import ./wording { timeline_text }

// Bala has had the whole pension for 2026, which is right only if his elder sister has no claim.
fn anu_and_bala(marital_changes: List<MaritalChange>) -> Account {
  anu = Relative { ..child("Anu", :daughter, "2003-01-01"), marital_changes }
  bala = Relative {
    ..child("Bala", :son, "2008-01-01"),
    payments: [payment(85_645.16, "2026-12-31")],
  }

  account_for([anu, bala], "2026-12-31")
}

test "a daughter whose wedding wasn't entered isn't paid as unmarried until her marriage ends" {
  ending = became(each(:widowed, :divorced), each("2026-12-01", "2026-03-16"), each(true, false))
  expect anu_and_bala([ending]) fails InvalidFamily { name: "Anu", .. }
}

test "a daughter's wedding is needed only if she was still married when the pension began" {
  bala_is_due_it_all = "Bala 85645.16+0.00, got 85645.16, pay 0.00, recover 0.00, doubt 0.00"
  expect balances(anu_and_bala([became(:widowed, "2026-03-15")])) == [bala_is_due_it_all]

  widowed = became(:widowed, "2026-12-01")
  expect balances(anu_and_bala([became(:married, "2024-01-01"), widowed])) == [bala_is_due_it_all]

  reported = anu_and_bala([became(:married, "2024-01-01", certified: false), widowed])
  expect holdups(reported) == ["Anu, marriage certificate: 2026-03-16 2026-11-30"]
  expect balances(reported) == [
    "Anu 0.00+76645.16, got 0.00, pay 0.00, recover 0.00, doubt 0.00",
    "Bala 9000.00+0.00, got 85645.16, pay 0.00, recover 0.00, doubt 76645.16",
  ]
}

test "a spouse's second remarriage needn't be entered, though a partner's must" {
  marital_changes: List<MaritalChange> = [
    became(:married, "2026-06-01"),
    became(:widowed, "2027-01-01"),
    became(:widowed, "2028-01-01"),
  ]
  sita = Relative { ..wife(), marital_changes }
  expect timeline_text(timeline_of(sample_scheme(), family_with([sita])))
    == "from 2026-03-16: Sita 1\nfrom 2026-06-01: nobody\n"
  expect family_with([Relative { ..sita, relation: :partner }]) fails InvalidFamily {
    mistake: :no_marriage_to_end,
    ..,
  }
}
