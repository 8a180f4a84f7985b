# Who Inherits the Pension

When a pensioner dies, a clerk has to decide which relatives get the survivor's pension. This library, with its
small command, does that from two JSON files: the scheme's rules and the family's entries. It names who is paid
and their exact shares, who is next in line, and the documents that are holding up a decision. While a claim waits
for a document, its share is held and goes to nobody else. It also works out the money that's to be paid or recovered.

## Running it
Build the command, and ask it who is paid on a day:

    stet build
    tmp/main decide examples/scheme.json examples/family.json --on 2027-01-08

It prints this, followed by each relative's reasons ([in full](examples/decision.txt)):

    Survivor's pension of Ram Prasad on 2027-01-08
    Under: Sample family pension scheme

    Paid now
      Sita: 1/2, as widow or widower

    Held
      Mohan: 1/2, as disabled child

    Documents holding up the decision
      Mohan: disability certificate

    Next in line
      after Mohan: Uma 1/2
      after Sita: Lav 1/4, Kush 1/4

`timeline` lists each day on which the shares change, going by the dates on file:

    tmp/main timeline examples/scheme.json examples/family.json

It prints:

    from 2026-03-16: Uma 1/2, Sita 1/2
    from 2026-08-14: Mohan 1/2 held, Sita 1/2

`account` works out the money from the pension's first day:

    tmp/main account examples/scheme.json examples/family.json --through 2026-08-31

It prints this, followed by each month's figures ([in full](examples/account.txt)):

    Survivor's pension of Ram Prasad from 2026-03-16 through 2026-08-31, in rupees
    Under: Sample family pension scheme

    Each person
      Mohan: due 0.00, held 2612.90, received 0.00
        to pay 0.00, to recover 0.00, in doubt 0.00
      Uma: due 22209.67, held 0.00, received 0.00
        to pay 22209.67, to recover 0.00, in doubt 0.00
      Sita: due 24822.58, held 0.00, received 0.00
        to pay 24822.58, to recover 0.00, in doubt 0.00

    Documents holding up the decision
      Mohan: disability certificate, from 2026-08-14 to 2026-08-31

All three take `--json`. The exit code is 0 for an answer, even a pending one, 1 for a file or a day that's
[refused](#whats-refused), 2 for a wrong option or an unreadable file, and 3 for lost output.

### As a library
A Stet file in src/ can call it directly:

    import time { Date }
    import ./decision { decide }
    import ./family { Family }
    import ./scheme { Scheme }

    pub fn print_shares(scheme_json: Str, family_json: Str, on: Date) {
      decision = decide(Scheme.from_json(scheme_json), Family.from_json(family_json), on)
      for finding in decision.findings {
        Console.print("{finding.name}: {finding.award.paid} paid, {finding.award.held} held")
      }
    }

`report.report_on`, `timeline.timeline_of` and `account.account_of` return all that the commands print,
as data. The library isn't a package, so other projects run the command with `--json`.

## The scheme
[examples/scheme.json](examples/scheme.json) is an illustration, and not any government's rules.

A scheme has a `name` and `groups`. The pension goes to the first group in which anyone qualifies. If the group's
`branches` are `separate`, each spouse or partner forms a branch with their children, and the branches
in which anyone qualifies share equally. If they're `pooled`, there's one branch. A branch's part goes
to the first of the `classes` in which anyone qualifies.

| A class's field | Meaning |
|-|-|
| `name`, `relations` | Who it's open to: `wife`, `husband`, `partner`, `son`, `daughter`, `mother`, `father`, `brother`, `sister` |
| `order` | `eldest_first`, where twins share equally, or `together`, where everyone does |
| `under_age` | The birthday on which it ends. This and the fields below are optional |
| `marital_statuses` | Any of `unmarried`, `married`, `divorced`, `widowed` |
| `income_below` | Rupees a month |
| `min_disability` | A percentage |
| `papers` | The names of any other documents that it needs. A certified birth also meets `birth certificate`, and one of that kind in force meets `income certificate` or `disability certificate`, whatever it shows |

The scheme may list its dearness `relief`, each with `from` and a whole `percent`, which may exceed 100.
Each lasts until the next starts, and before the first there is none.

With `"whole_rupees": true`, its accounts are kept [in whole rupees](#in-whole-rupees).

## The family
[examples/family.json](examples/family.json) has a `pensioner`, with a `name` and a `death`, and the
`relatives`. An *event* is `{"on": "2026-03-15", "certified": true}`, and is uncertified if that's left
out. A *period* is `{"from": …, "until": …}`, includes both days, and may leave either out.
The pensioner may have `rates`, each with `from` and `monthly` rupees, which last until the next starts.

| A relative's field | Meaning |
|-|-|
| `name`, `relation` | Required. No two people have the same name |
| `other_parent` | For a child, the spouse or partner, who is listed even if dead or divorced. If there's none, the pensioner's name |
| `birth`, `death` | Events |
| `rejection` | An event: an order that rejects the claim. It settles one whose documents never come, even for the days before its date |
| `marital_changes` | Events that also have `became`: `married`, `divorced` or `widowed`. Leave out a spouse's marriage to the pensioner |
| `income_certificates` | Each has `monthly`, and a period `valid` |
| `disability` | `{}` claims one. It may have a date `since`, the first day claimed, and `certificates`, each with `percent` and maybe `valid` |
| `papers` | Each has a `name`, and maybe `valid` |
| `payments` | Each has an `amount` in rupees, and `through`, the last day that it was for. A negative amount is money returned |

## The account
A day's pension is its rate plus its relief, divided by the days in that month, and is shared as `decide`
shares it. Each month's days are added exactly, relief and all, and then rounded once, down to the paisa.
Whatever isn't due or held is *unallotted*: days with no claimant, and paise left by rounding.

| A person's figure | Meaning |
|-|-|
| `due` | Their paid shares, month by month |
| `held` | Their paid and held shares together, month by month, less their due |
| `received` | The sum of their payments |
| `to_pay` | Whatever of their due they haven't received. It's `for_heirs` if their death is certified. If that's only reported, `death_uncertified` is true instead, and the text says "(death reported, not certified)" |
| `to_recover` | Whatever they've received beyond the most that they could be due, however each day's pending claims are settled |
| `in_doubt` | The rest of what they've received beyond their due |

The *holdups* are the runs of days on which each document held up the decision.
After them come the *documents lacking before a rejection*, which explain a debt that an order causes. For each
person with a certified rejection, they're the runs of days before its date on which that person lacks a document
for a class in which they'd be pending but for the order, whoever is ahead of them. The runs have the form and order
of the holdups'. Text leaves out the heading if there are none, and JSON always has `lacking_before_rejection`.

In JSON, amounts are exact numbers with two decimals.

### In whole rupees
A month's pension goes to the nearest rupee instead, with exactly 50 paise going up. So do each person's due,
their due and held together, and the most that they could be due. Totals are still the sums of the months.
Rates and payments aren't rounded, so `received`, `to_pay`, `to_recover` and `in_doubt` may have paise.
Amounts still print with two decimals.

There are two exceptions, in which a person's 50 paise or more go down. NOTES.md has the details.
- The nearest rupees would come to more than the pension. Those furthest from the next rupee then go without
  until the month fits, and equal paise are treated alike. Two widows on Rs 9,001 are due Rs 4,500 each, and Rs 1 is unallotted.
- That might happen once a pending claim is settled. The rupee then waits, so that settling never takes it back.

## What's refused
A refusal names the file and one mistake, and nothing is decided. Dates are checked whether or not they're certified.
Every command refuses these:

- **In either file:** an unknown field, or a value that its field can't have, such as a negative rate or percent,
  a fraction of a paisa, a period that ends before it begins, or anything but `true` or `false` for `whole_rupees`.
- **In the scheme:** a parent, brother or sister in a group whose branches are `separate`.
- **Names:** two people with one name, or a name that isn't one line or has nothing but spaces and Unicode's
  default-ignorable characters, such as the zero-width joiner.
- **Parents:** an `other_parent` who isn't the pensioner or a listed spouse or partner, one for anyone but a son or
  daughter, or none for a child when a spouse or partner is listed.
- **Births:** a birth after the person's own death, a spouse, partner or parent who is born after the pensioner's
  death, a son or daughter who is born more than 300 days after the death of the pensioner or of their
  `other_parent`, or a child who isn't born later than their `other_parent`.
- **Marital changes:** one before the person's birth or after their death, or two on one day. A spouse's first change
  must be a divorce on or before the pensioner's death, or a marriage after it.
- **A divorce or widowhood with no marriage before it.** The person must count as married just before it, so enter
  the marriage too. None is needed for a parent's first change or a spouse's divorce from the pensioner, or, for
  anyone but a spouse, for a change on or before the pensioner's death.
- **Certificates:** a disability certificate that's dated before its `since`, or two income or two disability
  certificates of one person with the same `from`. One may leave out `from` only if it's the only one of its kind,
  or its `until` is earlier than every other's `from`.
- **Money:** two rates or two reliefs with the same `from`, or a person whose payments total less than zero.

`decide` and `account` refuse a day before the pension starts. `account` also refuses a day before any payment's
`through`, a family with no rate on the first day, and a figure above Rs 92233720368547758.07, which is the most
that it can write.

## Limits
- A slip that leaves the dates possible isn't caught, and names that only look alike may count as two people.
- A rejection is for life, and for every class.
- A child with the pensioner as `other_parent` is outside every spouse's branch.
- A parent's widowhood must be among their own changes. Entering the other parent's death isn't enough.

## What's proved
`stet prove` proves these for every scheme and family that's accepted, whenever the program gives an answer.
The proofs rely on the standard library to compare dates.

**Who qualifies**
- A person is eligible in a class exactly when they have a valid document for each of its conditions, and nothing
  is reported that would end their claim.
- A missing certificate alone never rules anyone out, and every reason that's given for ruling someone out is true.
  Anyone who is neither eligible nor ruled out is pending, for exactly the documents that they lack.
- A class that's closed to the married never pays a spouse who has remarried, or someone whose next marital change
  is a divorce or a widowhood.

**Who is paid on a day**
- Someone is paid exactly when they're eligible, and no eligible or pending claim goes before theirs.
- Each person is paid the least that they could be due, however the pending claims are upheld or rejected. Whatever
  more they'd get if every claim succeeded is held. A corrected entry, an overlapping certificate or a document that
  turns up after a rejection can still show that someone was overpaid.
- What's paid and what's held add up to exactly the whole pension, or to nothing if nobody has a claim.
- Everyone with a held share is asked for a document, and nothing is held for a claim that a certified order rejects.

**The money**
- Each month's due, held and unallotted add up to exactly its pension. In whole rupees, none of them has paise.
- Given a month's length, and each day's rate, relief and decision, its pension and each person's due are the exact
  amounts, rounded down to the paisa. In whole rupees, the pension is the nearest rupee, and each due is less than
  a rupee from the exact amount.
- Given a person's total due and the most that they could be due, they're offered just what they're short of the first,
  and asked to repay just what they've had beyond the second.
- No account ends before a payment does, or marks money for the heirs without a certified death.

**The files**
- No family is accepted with one of the births that are [refused](#whats-refused), with a divorce or widowhood since
  the pensioner's death that has no marriage before it, or with two certificates of a kind whose dates don't show
  which is later.

## What's only tested
`stet test --scripts` runs worked examples, and compares generated families with slow models that try
every way of settling the pending claims. These rest on those tests, wholly or in part:

- Who is next in line, who is behind whom, and the timeline.
- That entering a missing document or an order never shows that someone was offered or asked to repay too much.
- The rest of an account: finding each month's length and each day's rate, relief and decision, adding the months
  into each person's totals, and listing the runs of days for each document.
- That the most someone could be due isn't set too high, which would leave in doubt what should be recovered.
- In whole rupees, who goes without when a month doesn't fit, and which rupees wait for a pending claim.
- Which spellings count as one name, and that the order of entry makes no difference.
- Reading the files, the other refusals, that a good file or account isn't refused, and printing text and JSON.

That no amount in an account is negative, and that no number overflows, is checked each time that the program runs.

## Size
There's no limit on a family's size. A thousand relatives take a second or two, but `decide` takes up to
a minute if they all share at once, since it works out who is next in line to each.

An account of sixty years for twenty relatives takes about a tenth of a second with yearly certificates, and
about a second if each relative has two for every month. For a thousand relatives it takes about four seconds,
in paise or in whole rupees. Anyone with a certified rejection is judged twice, which can double the time.

## Finding your way in src/
- facts, scheme and family hold the two files' entries. A family's refusals are worded in mistakes, and found in
  family, births, marital and certificates.
- eligibility judges one relative in one class, from conditions, marital, certificates and rejection.
- decision shares out one day's pension, by priority and allotment. report, succession and timeline explain it.
- account works out the money, from spell, month, money, rounding, balance and document_runs.
- grounds and precedence restate the rules for the proofs, and the two `_model.tests` files restate them for the tests.
  Keep each apart from the code that it checks.

[NOTES.md](NOTES.md) has the rules that must always hold, and the finer ones that this page leaves out.
