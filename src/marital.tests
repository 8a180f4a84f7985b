import ./account { Account }
import ./account_helpers { account_for, balances, holdups, payment }
import ./eligibility { judge }
import ./facts { Event, MaritalEvent }
import ./family { Family }
import ./mistakes { InvalidFamily }
import ./report { report_on }
import ./samples {
  anyone, became, child, date, family_with, judged, ram, sample_family_with, sample_scheme,
  timeline_lines, wife,
}
import ./scheme { Class, MaritalStatuses }
import ./verdict { Verdict }

test "until a change is entered, a spouse is widowed, a parent married and anyone else unmarried" {
  (relation, status) = each(
    (each("wife", "husband"), MaritalStatus.widowed),
    (each("mother", "father"), :married),
    (each("partner", "son", "daughter", "brother", "sister"), :unmarried),
  )
  asked = each(MaritalStatus.all)
  expect judged(Class { ..anyone, marital_statuses: [asked] }, "", "2027-01-01", relation)
    == if asked == status { :eligible } else { :ineligible([:marital_status(status)]) }
}

test "a spouse's remarriage is final, and anyone else's latest change counts" {
  class = Class { ..anyone, marital_statuses: [:unmarried, :widowed] }
  changes = `
    "marital_changes": [
      {"became": "widowed", "on": "2030-01-01", "certified": true},
      {"became": "married", "on": "2028-01-01", "certified": true}
    ]
    `
  married = Verdict.ineligible([:marital_status(:married)])
  relation = each("daughter", "partner", "wife", "husband")
  expect judged(class, changes, "2027-12-31", relation) == :eligible
  expect judged(class, changes, "2028-01-01", relation) == married
  expect judged(class, changes, "2030-01-01", relation)
    == if relation is "wife" | "husband" { married } else { :eligible }
  expect judged(class, changes.replace("true", "false"), "2028-01-01", relation)
    == :pending(["marriage certificate"])
}

test "both a former spouse's divorce and their remarriage count" {
  changes = `
    "marital_changes": [
      {"became": "divorced", "on": "2010-01-01", "certified": true},
      {"became": "married", "on": "2028-01-01", "certified": true},
      {"became": "divorced", "on": "2030-01-01", "certified": true}
    ]
    `
  relation = each("wife", "husband")
  remarried = each("2028-01-01", "2030-01-01")
  until_remarriage = Class { ..anyone, marital_statuses: [:widowed, :divorced] }
  expect judged(until_remarriage, changes, "2027-12-31", relation) == :eligible
  expect judged(until_remarriage, changes, remarried, relation)
    == :ineligible([:marital_status(:married)])

  reported = changes.replace(`"2028-01-01", "certified": true`, `"2028-01-01"`)
  expect judged(until_remarriage, reported, remarried, relation)
    == :pending(["marriage certificate"])

  unless_divorced = Class { ..anyone, marital_statuses: [:widowed, :married] }
  expect judged(unless_divorced, each(changes, reported), remarried, relation)
    == :ineligible([:marital_status(:divorced)])
}

// Each way in which the reported changes could prove true or false. In the first, all are false.
fn ways_to_settle(changes: [MaritalChange]) -> List<List<MaritalChange>> {
  var ways: List<List<MaritalChange>> = [[]]
  for change in changes {
    upheld = ways.map(way => way + [MaritalChange { ..change, certified: true }])
    ways = if change.certified { upheld } else { ways + upheld }
  }

  ways
}

test "marital status rules someone out exactly when it would however their reports are settled" (
  relation: Relation,
  allowed: MaritalStatuses,
  history: [(MaritalEvent, Bool); 4],
) {
  class = Class { ..anyone, marital_statuses: allowed }
  pensioner = ram()
  changes = List.filled_by(4, i => MaritalChange {
    became: history[i].0,
    on: date("203{i}-01-01"),
    certified: history[i].1,
  })

  relative = Relative { name: "X", relation, marital_changes: changes.reversed() }
  on = date("203{each(0..4)}-01-01")
  settled = ways_to_settle(changes)
    .map(way => judge(Relative { ..relative, marital_changes: way }, class, pensioner, on))

  actual = judge(relative, class, pensioner, on)
  if settled.has(:eligible) {
    expect actual is not :ineligible(_)
  } else {
    expect actual == settled[0]
  }

  if actual is :eligible { expect settled.all(other => other is :eligible) }
}

test "a reported divorce keeps a claim pending only in a class that it could satisfy" {
  changes: List<MaritalChange> = [
    MaritalChange { became: :married, on: date("2025-02-01"), certified: true },
    MaritalChange { became: :divorced, on: date("2026-10-01") },
  ]
  bala = child("Bala", :son, "2008-01-01")
  amit = Relative { ..child("Amit", :son, "2003-01-01"), marital_changes: changes }
  report = report_on(sample_scheme(), family_with([amit, bala]), date("2027-01-08"))
  expect report.recipients.map(each => "{each.name} {each.share}") == ["Bala 1"]
  expect report.holdups.is_empty()
  expect report.relatives[0].classes[0].verdict == :ineligible([:marital_status(:married)])

  anu = Relative { ..amit, name: "Anu", relation: :daughter }
  expect timeline_lines(family_with([anu, bala]))
    == ["from 2026-03-16: Bala 1", "from 2033-01-01: Anu 1 held"]
}

fn with_history(relation: Relation, marital_changes: List<MaritalChange>) -> Family {
  family_with([Relative { name: "X", relation, marital_changes }])
}

test "a former wife can be widowed only if she remarried" {
  history: List<MaritalChange> = [became(:divorced, "2010-01-01"), became(:widowed, "2020-01-01")]
  expect with_history(:wife, history) fails InvalidFamily { name: "X", .. }
  expect with_history(:wife, history + [became(:married, "2015-01-01")]).relatives.size == 1
}

test "one wedding doesn't account for both a divorce and a widowhood" {
  history: List<MaritalChange> = [
    became(:married, "2005-01-01"),
    became(:divorced, "2010-01-01"),
    became(:widowed, "2026-12-01"),
  ]
  expect with_history(:daughter, history) fails InvalidFamily { name: "X", .. }
}

test "a parent's wedding needn't be entered" {
  expect with_history(each(:mother, :father), [became(:widowed, "2026-12-01")]).relatives.size == 1
}

test "a history is refused exactly when a divorce or widowhood that matters has no marriage" {
  relation = each(Relation.all)
  is_spouse = relation is :wife | :husband
  var history = List<MaritalChange>(), expected: Mistake? = none
  var is_married = relation is :mother | :father
  for day in ["2010-01-01", "2026-03-15", "2026-03-16", "2030-01-01"] {
    event = each(none, some(each(MaritalEvent.all))) else continue
    is_late = date(day) > date("2026-03-15")
    if is_spouse and history.is_empty() {
      if event != (if is_late { :married } else { :divorced }) { expected = :not_a_spouses_change }
    } else if event != :married and not is_married and (is_spouse or is_late) {
      expected = expected else :no_marriage_to_end
    }

    is_married = event == :married or (is_spouse and is_married)  // A remarriage is final.
    history.push(became(event, day, certified: history.size % 2 == 0))
  }

  if expected is some(mistake) {
    expect with_history(relation, history.reversed()) fails InvalidFamily(refusal)
      and refusal.mistake == mistake
  } else {
    expect with_history(relation, history.reversed()) succeeds
  }
}

fn sita_married_and_dead_on(day: Str, certified: Bool) -> Family {
  sample_family_with(relative => if relative.name == "Sita" {
    relative.death = Event { on: date(day), certified }
    relative.marital_changes = [became(:married, "2026-12-01", certified)]
  })
}

test "nobody marries after their own death" {
  day = each("2017-05-01", "2026-11-30")
  expect sita_married_and_dead_on(day, each(true, false)) fails InvalidFamily { name: "Sita", .. }
  expect sita_married_and_dead_on("2026-12-01", true).relatives.size == 8
}

// Bala has had the whole pension for 2026, which is right only if his elder sister has no claim.
fn anu_and_bala(marital_changes: List<MaritalChange>) -> Account {
  anu = Relative { ..child("Anu", :daughter, "2003-01-01"), marital_changes }
  bala = Relative {
    ..child("Bala", :son, "2008-01-01"),
    payments: [payment(85_645.16, "2026-12-31")],
  }

  account_for([anu, bala], "2026-12-31")
}

test "a daughter whose wedding wasn't entered isn't paid as unmarried until her marriage ends" {
  ending = became(each(:widowed, :divorced), each("2026-12-01", "2026-03-16"), each(true, false))
  expect anu_and_bala([ending]) fails InvalidFamily { name: "Anu", .. }
}

test "a daughter's wedding is needed only if she was still married when the pension began" {
  bala_is_due_it_all = "Bala 85645.16+0.00, got 85645.16, pay 0.00, recover 0.00, doubt 0.00"
  expect balances(anu_and_bala([became(:widowed, "2026-03-15")])) == [bala_is_due_it_all]

  widowed = became(:widowed, "2026-12-01")
  expect balances(anu_and_bala([became(:married, "2024-01-01"), widowed])) == [bala_is_due_it_all]

  reported = anu_and_bala([became(:married, "2024-01-01", certified: false), widowed])
  expect holdups(reported) == ["Anu, marriage certificate: 2026-03-16 2026-11-30"]
  expect balances(reported) == [
    "Anu 0.00+76645.16, got 0.00, pay 0.00, recover 0.00, doubt 0.00",
    "Bala 9000.00+0.00, got 85645.16, pay 0.00, recover 0.00, doubt 76645.16",
  ]
}

test "a spouse's second remarriage needn't be entered, though a partner's must" {
  marital_changes: List<MaritalChange> = [
    became(:married, "2026-06-01"),
    became(:widowed, "2027-01-01"),
    became(:widowed, "2028-01-01"),
  ]
  sita = Relative { ..wife(), marital_changes }
  expect timeline_lines(family_with([sita]))
    == ["from 2026-03-16: Sita 1", "from 2026-06-01: nobody"]
  expect family_with([Relative { ..sita, relation: :partner }]) fails InvalidFamily {
    mistake: :no_marriage_to_end,
    ..,
  }
}
