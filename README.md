# Who Inherits the Pension

A library, with a small command, that decides which relatives qualify for a survivor's pension. Give
it a scheme's rules and a family. It names who is paid and their exact shares, who is next in line,
and the documents that are holding up a decision. It also works out the money: arrears, held sums
and overpayments.

## Running it

    stet build
    tmp/main decide examples/scheme.json examples/family.json --on 2027-01-08
    tmp/main timeline examples/scheme.json examples/family.json
    tmp/main account examples/scheme.json examples/family.json --through 2026-08-31

`decide` prints this, and then each relative's reasons ([in full](examples/decision.txt)):

    Paid now
      Sita: 1/2, as widow or widower

    Held
      Mohan: 1/2, as disabled child

    Documents holding up the decision
      Mohan: disability certificate

    Next in line
      after Mohan: Uma 1/2
      after Sita: Lav 1/4, Kush 1/4

`timeline` lists each day on which the shares change, going by the dates on file:

    from 2026-03-16: Uma 1/2, Sita 1/2
    from 2026-08-14: Mohan 1/2 held, Sita 1/2

`account` gives each person's figures from the pension's first day, then each run of days on which a
document was a holdup or was lacking before a rejection, and then every month ([in full](examples/account.txt)):

    Uma: due 22209.67, held 0.00, received 0.00
      to pay 22209.67, to recover 0.00, in doubt 0.00

All three take `--json`. The exit code is 0 for an answer, even a pending one, 1 for a mistake in a file
or a day that's refused, 2 for a wrong option or an unreadable file, and 3 for lost output.

From Stet, in a file in src/:

    import time { Date }
    import ./decision { decide }
    import ./family { Family }
    import ./scheme { Scheme }

    pub fn print_shares(scheme_json: Str, family_json: Str, on: Date) {
      decision = decide(Scheme.from_json(scheme_json), Family.from_json(family_json), on)
      for finding in decision.findings {
        Console.print("{finding.name}: {finding.award.paid} paid, {finding.award.held} held")
      }
    }

`report.report_on`, `timeline.timeline_of` and `account.account_of` return all that the commands print,
as data. The library isn't a package, so other projects run the command with `--json`.

## The scheme
[examples/scheme.json](examples/scheme.json) is an illustration, and not any government's rules.

The pension goes to the first of the scheme's `groups` in which anyone qualifies. If the group's
`branches` are `separate`, each spouse or partner forms a branch with their children, and the branches
in which anyone qualifies share equally. If they're `pooled`, there's one branch. A branch's part goes
to the first of the `classes` in which anyone qualifies.

| A class's field | Meaning |
|-|-|
| `name`, `relations` | Who it's open to: `wife`, `husband`, `partner`, `son`, `daughter`, `mother`, `father`, `brother`, `sister` |
| `order` | `eldest_first`, where twins share equally, or `together`, where everyone does |
| `under_age` | The birthday on which it ends. This and the fields below are optional |
| `marital_statuses` | Any of `unmarried`, `married`, `divorced`, `widowed` |
| `income_below` | Rupees a month |
| `min_disability` | A percentage |
| `papers` | The names of any other documents that it needs. A certified birth also meets `birth certificate`, and one of that kind in force meets `income certificate` or `disability certificate`, whatever it shows |

The scheme may list its dearness `relief`, each with `from` and a whole `percent`, which may exceed 100.
Each lasts until the next starts, and before the first there is none.

With `"whole_rupees": true`, its accounts are kept [in whole rupees](#in-whole-rupees).

## The family
[examples/family.json](examples/family.json) has a `pensioner`, with a `name` and a `death`, and the
`relatives`. An *event* is `{"on": "2026-03-15", "certified": true}`, and is uncertified if that's left
out. A *period* is `{"from": …, "until": …}`, includes both days, and may leave either out.
The pensioner may have `rates`, each with `from` and `monthly` rupees, which last until the next starts.

| A relative's field | Meaning |
|-|-|
| `name`, `relation` | Required. No two people have the same name |
| `other_parent` | For a child, the spouse or partner, who is listed even if dead or divorced. If there's none, the pensioner's name |
| `birth`, `death` | Events |
| `rejection` | An event: an order that rejects the claim. It settles one whose documents never come, even for the days before its date |
| `marital_changes` | Events that also have `became`: `married`, `divorced` or `widowed`. Leave out a spouse's marriage to the pensioner |
| `income_certificates` | Each has `monthly`, and a period `valid` |
| `disability` | `{}` claims one. It may have a date `since`, the first day claimed, and `certificates`, each with `percent` and maybe `valid` |
| `papers` | Each has a `name`, and maybe `valid` |
| `payments` | Each has an `amount` in rupees, and `through`, the last day that it was for. A negative amount is money returned |

## The account
A day's pension is its rate plus its relief, divided by the days in that month, and is shared as `decide`
shares it. Each month's days are added exactly, relief and all, and then rounded once, down to the paisa.
Whatever isn't due or held is *unallotted*: days with no claimant, and paise left by rounding.

| A person's figure | Meaning |
|-|-|
| `due` | Their paid shares, month by month |
| `held` | Their paid and held shares together, month by month, less their due |
| `received` | The sum of their payments |
| `to_pay` | Whatever of their due they haven't received. It's `for_heirs` if their death is certified. If that's only reported, `death_uncertified` is true instead, and the text says "(death reported, not certified)" |
| `to_recover` | Whatever they've received beyond the most that they could be due, however each day's pending claims are settled |
| `in_doubt` | The rest of what they've received beyond their due |

After the holdups come the *documents lacking before a rejection*, which explain a debt that an order causes. For each
person with a certified rejection, they're the runs of days before its date on which that person lacks a document
for a class in which they'd be pending but for the order, whoever is ahead of them. The runs have the form and order
of the holdups'. Text leaves out the heading if there are none, and JSON always has `lacking_before_rejection`.

In JSON, amounts are exact numbers with two decimals.

### In whole rupees
A month's pension, and each person's due, due and held together, and most, go to the nearest rupee instead,
with exactly 50 paise going up. Totals are still the sums of the months. Rates and payments aren't rounded,
so `received`, `to_pay`, `to_recover` and `in_doubt` may have paise. Amounts still print with two decimals.

There are two exceptions, in which a person's 50 paise or more go down. NOTES.md has the details.
- The nearest rupees would come to more than the pension. Those furthest from the next rupee then go without
  until the month fits, and equal paise are treated alike. Two widows on Rs 9,001 are due Rs 4,500 each, and Rs 1 is unallotted.
- That might happen once a pending claim is settled. The rupee then waits, so that settling never takes it back.

## What's refused
A refusal names the file and one mistake, and nothing is decided. Dates are checked whether or not they're certified.
Every command refuses these:

- **In either file:** an unknown field, or a value that its field can't have, such as a negative rate or percent,
  a fraction of a paisa, a period that ends before it begins, or anything but `true` or `false` for `whole_rupees`.
- **In the scheme:** a parent, brother or sister in a group whose branches are `separate`.
- **Names:** two people with one name, or a name that isn't one line or has nothing but spaces and Unicode's
  default-ignorable characters, such as the zero-width joiner.
- **Parents:** an `other_parent` who isn't the pensioner or a listed spouse or partner, one for anyone but a son or
  daughter, or none for a child when a spouse or partner is listed.
- **Births:** a birth after the person's own death, a spouse, partner or parent who is born after the pensioner's
  death, a son or daughter who is born more than 300 days after the death of the pensioner or of their
  `other_parent`, or a child who isn't born later than their `other_parent`.
- **Marital changes:** one before the person's birth or after their death, or two on one day. A spouse's first change
  must be a divorce on or before the pensioner's death, or a marriage after it.
- **A divorce or widowhood with no marriage before it.** The person must count as married just before it, so enter
  the marriage too. None is needed for a parent's first change or a spouse's divorce from the pensioner, or, for
  anyone but a spouse, for a change on or before the pensioner's death.
- **Certificates:** a disability certificate that's dated before its `since`, or two income or two disability
  certificates of one person with the same `from`. One may leave out `from` only if it's the only one of its kind,
  or its `until` is earlier than every other's `from`.
- **Money:** two rates or two reliefs with the same `from`, or a person whose payments total less than zero.

`decide` and `account` refuse a day before the pension starts. `account` also refuses a day before any payment's
`through`, a family with no rate on the first day, and a figure above Rs 92233720368547758.07, which is the most
that it can write.

## Limits
- A slip that leaves the dates possible isn't caught, and names that only look alike may count as two people.
- A rejection is for life, and for every class.
- A child with the pensioner as `other_parent` is outside every spouse's branch.
- A parent's widowhood must be among their own changes. Entering the other parent's death isn't enough.

## What's proved
These hold for every scheme and family that's accepted, on every day after the pensioner's death.

Of each verdict:
- A person is eligible in a class exactly when they have a valid document for each of its conditions,
  and nothing is reported that would end their claim. Only the certificate in force and the marital
  changes that count are used.
- They're ruled out exactly when a certified fact or their marital status bars them, or the disability
  that the class needs isn't claimed, or they'd be pending but a certified order of any date rejects their
  claim. A missing certificate alone never does it. Every reason that's given is true, and none is left
  out, though an order with a later date is given only if there's no other reason.
  Marital status bars them exactly when they'd fail the class's condition whichever of their uncertified
  changes proved true or false. The reason is the status that the certified changes alone give.
- Otherwise they're pending, and the documents named are exactly those that are needed and missing, each
  named once.
- A spouse who has remarried is never eligible in a class that's closed to the married. Nor is anyone
  else whose latest change is a marriage.

Of each decision:
- Two people are in one branch exactly when the scheme pools the group, or they're related through
  the same spouse or partner, or through the pensioner alone. Order of birth follows the certified dates,
  and anyone without one goes first.
- Someone is paid exactly when they're eligible in a class, and no eligible or pending claim goes before
  theirs. [src/precedence.stet](src/precedence.stet) states this in terms of the two files' entries.
- However the pending claims are upheld or rejected, nobody has been paid more than they're then due.
  This doesn't cover a correction to an entry, such as a certificate that shows an earlier date of death
  or marriage, or a corrected `since`. Nor does it cover a certificate that overlaps an earlier one, or a
  document that turns up for a claim that's been rejected.
- Each person is paid exactly their share if their own pending claims fail and all the others succeed.
  Whatever more they'd get if theirs succeeded too is held for them.
- Nothing is held for someone whose claim is rejected by a certified order, whatever its date.
- Someone whose next marital change is a divorce or a widowhood is paid only in a class that's open to the married.
- What's paid and what's held add up to exactly the whole pension, or to nothing if nobody has a claim.

Of the data that `report_on` returns:
- It lists just the decision's payments and held shares, each with its amount and the right class,
  and every relative's status and verdicts.
- Its holdups are just the missing documents that could gain their owner something, as NOTES.md defines
  that, each named once. Everyone with a held share has at least one.

Of what one person lacks before a rejection, on one day:
- It's just the missing documents of the classes that a later order alone rules them out of, each named once.
  If there's such a class, there's at least one.

Of one month's money, given its length, and each day's rate, relief and decision:
- To the paisa, the pension, each person's due, and their due and held together are the exact totals,
  rounded down.
- However each day's pending claims are upheld or rejected, a person's month then comes, to the paisa, to at
  least their due, and to no more than their *most*, the figure that's used to work out what to recover.
- In whole rupees, the pension is the rupee that's nearest to the exact amount. Each person's due, and their
  due and held together, is a whole number of rupees that's less than one rupee from the exact amount.

Of the step that puts a month into whole rupees, given its figures in paise:
- Each due goes to the nearest rupee, if the pension could pay everyone their most, rounded that way.
- If someone has anything held, their due and held together go to the nearest rupee, if the pension could pay
  everyone their due and held, rounded that way. If they have nothing held, rounding holds nothing for them.
- Settling claims takes back no rupee that was offered, and leaves nobody due more than their earlier most.
  This assumes that, in paise, no due falls, no most rises, and no more of the pension is claimed. It compares
  accounts that end on the same day: if one ends within a month, the later days can take a rupee back.

Of each account:
- In no month do everyone's due and held total more than the pension. With what's unallotted, they make up
  exactly the pension.
- With `whole_rupees`, no month's pension, due or held has paise. Without it, no month is put into whole rupees.
- Given a person's total due and most, paying them never takes them above their due, and recovering never takes
  them below their most. Any shortfall is to pay, all above the most is to recover, and what's between is in doubt.
- It never ends before a payment's `through`.
- Nothing is marked `for_heirs` unless that person's death is certified.

These parts of the rules above are only tested:
- That entering a missing document or an order does no more than uphold or reject a pending claim.
- That the account prints the figures that were proved, under the right names and headings. That includes
  finding each month's length and each day's rate, relief and decision, passing a month through the rounding
  step, and adding the months into each person's totals.
- That the account joins each day's holdups, and what's lacking before a rejection, into the right runs of days.
- That a person's most isn't too high. If it were, money that should be recovered would be left in doubt.
- That a good file or account isn't refused, and which spellings count as one name.

The proofs cover calls that return, and rely on the standard library to compare dates.

## What's only tested
Generated families, with every relation, are compared with a model that tries every way of settling the
pending claims, under the sample scheme and generated ones. That's the check on who is next in line, the
lists of who is behind whom, and that settling the holdups is enough to settle every share. Other generated
tests check that a wrong, uncertified date of birth overpays nobody (where no claim is rejected), that a
rejection reduces no payment before its date, that neither the order of entry nor stray spaces and joiners
in names make a difference, and that the timeline agrees with each day's decision.

An account's figures and both its lists of documents are compared with a model that decides every day afresh.
That also checks that the most someone could be due isn't set too high. Another generated test enters
missing documents and rejections, and checks that nobody had been offered or asked to repay too much. That
includes a rejected claim that the pensioner's death certificate revives (see NOTES.md), which no proof covers.

That test runs in whole rupees too. There, other generated tests check each figure against the model's exact
sums, that nothing is in doubt when nothing is pending, and that the order of entry makes no difference.
Who goes without when a month doesn't fit, and which rupees needn't wait for a pending claim, have example tests.

Reading the files, which entries are refused or accepted, and printing text and JSON have example tests.
It's proved, though, that no accepted family has the dates out of order that NOTES.md and
[The family](#the-family) list, a divorce or widowhood since the pensioner's death for someone who doesn't count
as married, two income or disability certificates whose dates don't show which is later, two rates with one `from`,
or payments that total less than zero.

## What's checked at run time
That a person's proven place is never ahead of their claimed one, that no amount in an account is negative,
that indexes are in range, and that no number overflows.

## Size
There's no limit on a family's size. A thousand relatives take a second or two, but `decide` takes up to
a minute if they all share at once, since it works out who is next in line to each.

An account of sixty years for twenty relatives takes about a tenth of a second with yearly certificates, and
about a second if each relative has two for every month. For a thousand relatives it takes about four seconds,
in paise or in whole rupees. Anyone with a certified rejection is judged twice, which can double the time.
