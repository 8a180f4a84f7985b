// These tests run the real main on a simulated machine.
import server/scenarios { CommandResult, read_file, run_command, start_command, write_file }
import ./account { Account }
import ./report { Report }
import ./samples { date, sample_family, sample_family_json, sample_scheme, sample_scheme_json }
import ./timeline { Stage }

const sample_decision: Str = embed "../examples/decision.txt"
const decide_sample = "decide scheme family --on 2027-01-08"
const sample_account: Str = embed "../examples/account.txt"
const account_sample = "account scheme family --through 2026-08-31"

fn with_samples(scene: fn()) {
  scenarios.run(main, autostart: false, () => {
    write_file("scheme", sample_scheme_json)
    write_file("family", sample_family_json)
    scene()
  })
}

fn edit_file(name: Str, before: Str, after: Str) {
  write_file(name, (read_file(name) else panic("{name} is missing")).replace(before, after))
}

fn refused(exit_code: u8, message: Str) -> CommandResult {
  CommandResult { exit_code, stderr: "pension: {message}\n" }
}

test "the sample family's decision is printed" with scenarios {
  with_samples(() => {
    expect run_command(decide_sample) == CommandResult { stdout: sample_decision }
  })
}

test "the JSON holds the library's report" with scenarios {
  with_samples(() => {
    printed = json.decode_strict<Report>(run_command("{decide_sample} --json").stdout)
    expect printed == report_on(sample_scheme(), sample_family(), date("2027-01-08"))
  })
}

fn printed_json(command: Str) -> json.Doc { json.parse(run_command("{command} --json").stdout) }

fn names_in(object: json.Node) -> Text {
  object.entries().map(member => copy member.name).join(" ")
}

// Other programs rely on these names, and reading them back into the same types wouldn't notice a
// change.
test "a decision's JSON keeps its names" with scenarios {
  with_samples(() => {
    report = printed_json(decide_sample)
    expect names_in(report.root())
      == "pensioner scheme on recipients held holdups next_in_line relatives"
    expect report.at("recipients").json()
      == `[{"name":"Sita","share":{"numerator":1,"denominator":2},"class":"widow or widower"}]`
    expect report.at("holdups").json()
      == `[{"name":"Mohan","documents":["disability certificate"]}]`
    expect report.at("next_in_line").item(0).json()
      == `{"after":"Mohan","successors":[{"name":"Uma","award":{"paid":{"numerator":1,"denominator":2},"held":{"numerator":0,"denominator":1}}}]}`
    expect report.at("relatives").item(1).json()
      == `{"name":"Mohan","relation":"son","other_parent":"Gita","status":"pending","behind":[],"classes":[{"class":"child under 25","verdict":{"ineligible":["too_old"]}},{"class":"disabled child","verdict":{"pending":["disability certificate"]}}]}`
  })
}

test "a timeline's JSON and an account's keep their names" with scenarios {
  with_samples(() => {
    expect names_in(printed_json("timeline scheme family").root().item(0)) == "from payees"

    account = printed_json(account_sample)
    expect names_in(account.root())
      == "pensioner scheme from through people holdups lacking_before_rejection months"
    expect names_in(account.at("people").item(0))
      == "name due held received to_pay for_heirs death_uncertified to_recover in_doubt"
    expect account.at("holdups").json()
      == `[{"name":"Mohan","document":"disability certificate","from":"2026-08-14","through":"2026-08-31"}]`
    expect names_in(account.at("months").item(0)) == "month pension unallotted people"
    expect names_in(account.at("months").item(0).at("people").item(0)) == "name due held"
  })
}

test "the timeline is printed as text or JSON" with scenarios {
  with_samples(() => {
    stages = timeline_of(sample_scheme(), sample_family())
    expect run_command("timeline scheme family") == CommandResult { stdout: timeline_text(stages) }
    expect json.decode_strict<List<Stage>>(run_command("timeline scheme family --json").stdout)
      == stages
  })
}

test "a relative whom the scheme doesn't cover is told why" with scenarios {
  with_samples(() => {
    write_file(
      "family",
      `
        {"pensioner": {"name": "Ram", "death": {"on": "2026-03-15", "certified": true}},
         "relatives": [{"name": "Dev", "relation": "brother"}]}
        `,
    )
    expect run_command(decide_sample).stdout.ends_with("""
      Paid now
        nobody

      Each relative
        Dev, brother: ineligible, as the scheme has no class for this relation

      """)
  })
}

test "a mistake is reported with its file, and nothing is decided" with scenarios {
  with_samples(() => {
    expect run_command("decide scheme family --on 2026-03-15")
      == refused(1, "family: the survivor's pension starts only after the death on 2026-03-15")
    expect run_command("decide scheme lost --on 2027-01-08")
      == refused(2, `"lost": no such file or folder`)
    expect run_command("decide scheme family --on 2027-02-29").exit_code == 2

    edit_file("family", "2001-08-14", "2011-08-14")
    expect run_command(decide_sample) == refused(
      1,
      "family: Uma: the birth is more than 300 days after other_parent's death, so correct one of the dates, or other_parent",
    )

    edit_file("family", `"name": "Kush"`, `"name": "Lav"`)
    expect run_command(decide_sample) == refused(
      1,
      "family: Lav: someone else has this name, so add something that tells them apart",
    )

    edit_file("scheme", `["mother"]`, "[]")
    expect run_command(decide_sample)
      == refused(1, `scheme: "groups[1].classes[0].relations": can't be empty`)
  })
}

table MoneySlip   | file: Str | right: Str        | wrong: Str                                         | message: Str {
  negative_rate   | "family"  | `"monthly": 9000` | `"monthly": -1`                                    | `"pensioner.rates[0].monthly": must be at least 0`
  part_of_a_paisa | "family"  | `"monthly": 9000` | `"monthly": 9000.001`                              | `"pensioner.rates[0].monthly": must have at most 2 digits after the point`
  tied_rates      | "family"  | `"rates": [`      | `"rates": [{"from": "2026-03-16", "monthly": 1}, ` | "Ram Prasad: two rates have the same from, so remove one or correct its date"
  tied_reliefs    | "scheme"  | `"groups"`        | `"relief": [{"from": "2026-01-01", "percent": 1}, {"from": "2026-01-01", "percent": 2}], "groups"` | `"relief": two have the same from, so remove one or correct its date`
  negative_relief | "scheme"  | `"groups"`        | `"relief": [{"from": "2026-01-01", "percent": -1}], "groups"` | `"relief[0].percent": must be at least 0`
  only_a_return   | "family"  | `"name": "Uma"`   | `"name": "Uma", "payments": [{"amount": -1, "through": "2026-08-31"}]` | "Uma: the payments total less than zero, so correct an amount, or enter the payment that was returned"
}

test "every command refuses a slip in the rates, the relief or the payments" with scenarios {
  slip = each(MoneySlip.all)
  with_samples(() => {
    edit_file(slip.file, slip.right, slip.wrong)
    for command in [decide_sample, "timeline scheme family", account_sample] {
      expect run_command(command) == refused(1, "{slip.file}: {slip.message}")
    }
  })
}

table SitasSlip        | fields: Str                     | message: Str {
  unborn               | `"birth": {"on": "2072-01-01"}` | "Sita: a spouse, partner or parent can't be born after the pensioner's death, so correct one of the dates, or the relation"
  as_young_as_her_sons | `"birth": {"on": "2009-06-10"}` | "Lav and Sita: the child isn't born later than their other_parent, so correct one of the births, or other_parent"
  married_when_dead    | `"death": {"on": "2017-05-01"}, "marital_changes": [{"became": "married", "on": "2026-12-01"}]` | "Sita: a marital change is after this person's own death, so correct one of the dates"
  never_remarried      | `"marital_changes": [{"became": "divorced", "on": "2010-01-01"}, {"became": "widowed", "on": "2020-01-01"}]` | "Sita: a divorce or widowhood has no marriage before it, so enter that marriage in marital_changes, or correct the change"
}

test "every command refuses a life that can't have happened, and says whose it is" with scenarios {
  slip = each(SitasSlip.all)
  with_samples(() => {
    edit_file("family", `"name": "Sita"`, `"name": "Sita", ` + slip.fields)
    for command in [decide_sample, "timeline scheme family", account_sample] {
      expect run_command(command) == refused(1, "family: {slip.message}")
    }
  })
}

fn set_whole_rupees(value: Str) {
  edit_file("scheme", `"groups"`, `"whole_rupees": ` + value + `, "groups"`)
}

test "every command refuses a number or a string for whole_rupees" with scenarios {
  value = each(`"yes"`, `"true"`, "1", "0")
  with_samples(() => {
    set_whole_rupees(value)
    for command in [decide_sample, "timeline scheme family", account_sample] {
      expect run_command(command) == refused(1, `scheme: "whole_rupees": must be true or false`)
    }
  })
}

test "whole rupees change no decision or timeline, and false changes nothing" with scenarios {
  value = each("true", "false")
  command = each(decide_sample, "timeline scheme family", account_sample) + each("", " --json")
  if value == "true" and command.starts_with("account") { return }
  with_samples(() => {
    before = run_command(command)
    set_whole_rupees(value)
    expect before.exit_code == 0 and run_command(command) == before
  })
}

test "the account is printed as text or JSON" with scenarios {
  with_samples(() => {
    expect run_command(account_sample) == CommandResult { stdout: sample_account }

    printed = run_command("{account_sample} --json").stdout
    expect printed.contains(`"to_pay": 22209.67,`)
    expect printed.contains(`"lacking_before_rejection": [],`)
    expect json.decode_strict<Account>(printed)
      == account_of(sample_scheme(), sample_family(), date("2026-08-31"))
  })
}

test "an account in whole rupees keeps its two decimals, and is the library's" with scenarios {
  with_samples(() => {
    set_whole_rupees("true")
    expect run_command(account_sample).stdout.ends_with("""
        2026-08: pension 9000.00
          Mohan: due 0.00, held 2613.00
          Uma: due 1887.00, held 0.00
          Sita: due 4500.00, held 0.00

      """)

    printed = run_command("{account_sample} --json").stdout
    expect printed.contains(`"to_pay": 22209.00,`)
    scheme = Scheme { ..sample_scheme(), whole_rupees: true }
    expect json.decode_strict<Account>(printed)
      == account_of(scheme, sample_family(), date("2026-08-31"))
  })
}

test "what was lacking before a rejection is printed after the holdups" with scenarios {
  with_samples(() => {
    edit_file(
      "family",
      `"name": "Mohan"`,
      `"name": "Mohan", "rejection": {"on": "2027-06-01", "certified": true}`,
    )
    edit_file("family", `"name": "Sita"`, `"name": "Sita", "death": {"on": "2026-07-31"}`)
    expect run_command(account_sample).stdout.contains("""
      Documents holding up the decision
        Sita: death certificate, from 2026-08-01 to 2026-08-31

      Documents lacking before a rejection
        Mohan: disability certificate, from 2026-03-16 to 2026-08-31

      Each month
      """)
  })
}

test "an overpayment is printed, and so is money for someone's heirs" with scenarios {
  with_samples(() => {
    edit_file(
      "family",
      `"name": "Uma"`,
      uma_paid + `, "death": {"on": "2026-09-01", "certified": true}`,
    )
    expect run_command(account_sample).stdout.contains("""
        Uma: due 22209.67, held 0.00, received 25000.00
          to pay 0.00 for their heirs, to recover 177.42, in doubt 2612.91
      """)
  })
}

test "a death that's only reported is flagged in the JSON" with scenarios {
  with_samples(() => {
    edit_file("family", `"name": "Sita"`, `"name": "Sita", "death": {"on": "2026-07-31"}`)
    printed = run_command(
      "account scheme family --json --through {each("2026-06-30", "2026-08-31")}"
    ).stdout
    expect printed.count(`"death_uncertified": true,`) == 1
    expect printed.contains(`"death_uncertified": false,`)
      and not printed.contains(`"for_heirs": true`)
  })
}

const uma_paid = `"name": "Uma", "payments": [{"amount": 25000, "through": "2026-08-31"}]`

test "an account is refused if it ends before the pension starts, or before a payment"
    with scenarios {
  with_samples(() => {
    expect run_command("account scheme family --through 2026-03-15")
      == refused(1, "family: the survivor's pension starts only after the death on 2026-03-15")

    edit_file("family", `"name": "Uma"`, uma_paid)
    expect run_command("account scheme family --through 2026-08-30") == refused(
      1,
      "family: Uma: a payment is through 2026-08-31, and leaving it out could get it paid twice, so correct that date, or ask for an account through that day or later",
    )
    expect run_command(decide_sample) == CommandResult { stdout: sample_decision }
  })
}

test "only an account needs a rate on the first day" with scenarios {
  rates = each("", `, "rates": []`, `, "rates": [{"from": "2026-03-17", "monthly": 9000}]`)
  with_samples(() => {
    edit_file("family", ",\n    " + `"rates": [{"from": "2026-03-16", "monthly": 9000}]`, rates)
    expect run_command(account_sample) == refused(
      1,
      "family: there's no rate on the pension's first day, so give the pensioner's rates one from 2026-03-16",
    )
    expect run_command(decide_sample) == CommandResult { stdout: sample_decision }
  })
}

test "a reader that goes away ends the tool with 141" with scenarios {
  with_samples(() => {
    process = start_command(decide_sample)
    process.close_output()
    expect process.wait_for_exit(1m) == 141
  })
}
