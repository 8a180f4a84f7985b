# Who Inherits the Pension

A library, with a small command, that decides which relatives qualify for a survivor's pension. Give
it a scheme's rules and a family. It names who is paid and their exact shares, who is next in line,
and the documents that are holding up a decision.

## Running it

    stet build
    tmp/main decide examples/scheme.json examples/family.json --on 2027-01-08
    tmp/main timeline examples/scheme.json examples/family.json

`decide` prints this, and then each relative's reasons ([in full](examples/decision.txt)):

    Paid now
      Sita: 1/2, as widow or widower

    Held
      Mohan: 1/2, as disabled child

    Documents holding up the decision
      Mohan: disability certificate

    Next in line
      after Mohan: Uma 1/2
      after Sita: Lav 1/4, Kush 1/4

`timeline` lists each day on which the shares change, going by the dates on file:

    from 2026-03-16: Uma 1/2, Sita 1/2
    from 2026-08-14: Mohan 1/2 held, Sita 1/2

Both take `--json`. The exit code is 0 for an answer, even a pending one, 1 for a mistake in a file
or a day before the pension starts, 2 for a wrong option or an unreadable file, and 3 for lost output.

From Stet, in a file in src/:

    import time { Date }
    import ./decision { decide }
    import ./family { Family }
    import ./scheme { Scheme }

    pub fn print_shares(scheme_json: Str, family_json: Str, on: Date) {
      decision = decide(Scheme.from_json(scheme_json), Family.from_json(family_json), on)
      for finding in decision.findings {
        Console.print("{finding.name}: {finding.award.paid} paid, {finding.award.held} held")
      }
    }

`report.report_on` and `timeline.timeline_of` return all that the two commands print, as data.
The library isn't a package, so other projects run the command with `--json`.

## The scheme
[examples/scheme.json](examples/scheme.json) is an illustration, and not any government's rules.

The pension goes to the first of the scheme's `groups` in which anyone qualifies. If the group's
`branches` are `separate`, each spouse or partner forms a branch with their children, and the branches
in which anyone qualifies share equally. If they're `pooled`, there's one branch. A branch's part goes
to the first of the `classes` in which anyone qualifies.

| A class's field | Meaning |
|-|-|
| `name`, `relations` | Who it's open to: `wife`, `husband`, `partner`, `son`, `daughter`, `mother`, `father`, `brother`, `sister` |
| `order` | `eldest_first`, where twins share equally, or `together`, where everyone does |
| `under_age` | The birthday on which it ends. This and the fields below are optional |
| `marital_statuses` | Any of `unmarried`, `married`, `divorced`, `widowed` |
| `income_below` | Rupees a month |
| `min_disability` | A percentage |
| `papers` | The names of any other documents that it needs. A certified birth also meets `birth certificate`, and one of that kind in force meets `income certificate` or `disability certificate`, whatever it shows |

## The family
[examples/family.json](examples/family.json) has a `pensioner`, with a `name` and a `death`, and the
`relatives`. An *event* is `{"on": "2026-03-15", "certified": true}`, and is uncertified if that's left
out. A *period* is `{"from": …, "until": …}`, includes both days, and may leave either out.

| A relative's field | Meaning |
|-|-|
| `name`, `relation` | Required. No two people have the same name |
| `other_parent` | For a child, the spouse or partner, who is listed even if dead or divorced. If there's none, the pensioner's name |
| `birth`, `death` | Events |
| `rejection` | An event: an order that rejects the claim. It settles one whose documents never come, even for the days before its date |
| `marital_changes` | Events that also have `became`: `married`, `divorced` or `widowed`. Leave out a spouse's marriage to the pensioner |
| `income_certificates` | Each has `monthly`, and a period `valid` |
| `disability` | `{}` claims one. It may have a date `since`, and `certificates`, each with `percent` and maybe `valid` |
| `papers` | Each has a `name`, and maybe `valid` |

A file is refused if a son or daughter is born more than 300 days after the death of the pensioner or of
their `other_parent`, whether or not the dates are certified.

Among a person's income certificates, or their disability certificates, one may leave out `from` only if
it's the only one, or its `until` is earlier than every other's `from`.

## What's proved
These hold for every scheme and family that's accepted, on every day after the pensioner's death.

Of each verdict:
- A person is eligible in a class exactly when they have a valid document for each of its conditions,
  and nothing is reported that would end their claim. Only the certificate in force and the marital
  changes that count are used.
- They're ruled out exactly when a certified fact or their marital status bars them, or the disability
  that the class needs isn't claimed, or they'd be pending but a certified order of any date rejects their
  claim. A missing certificate alone never does it. Every reason that's given is true, and none is left
  out, though an order with a later date is given only if there's no other reason.
  Marital status bars them exactly when they'd fail the class's condition whichever of their uncertified
  changes proved true or false. The reason is the status that the certified changes alone give.
- Otherwise they're pending, and the documents named are exactly those that are needed and missing, each
  named once.
- A spouse who has remarried is never eligible in a class that's closed to the married. Nor is anyone
  else whose latest change is a marriage.

Of each decision:
- Two people are in one branch exactly when the scheme pools the group, or they're related through
  the same spouse or partner, or through the pensioner alone. Order of birth follows the certified dates,
  and anyone without one goes first.
- Someone is paid exactly when they're eligible in a class, and no eligible or pending claim goes before
  theirs. [src/precedence.stet](src/precedence.stet) states this in terms of the two files' entries.
- However the pending claims are upheld or rejected, nobody has been paid more than they're then due.
  This doesn't cover a correction to an entry, such as a certificate that shows an earlier date of death
  or marriage, or a document that turns up for a claim that's been rejected.
- Each person is paid exactly their share if their own pending claims fail and all the others succeed.
  Whatever more they'd get if theirs succeeded too is held for them.
- Nothing is held for someone whose claim is rejected by a certified order, whatever its date.
- What's paid and what's held add up to exactly the whole pension, or to nothing if nobody has a claim.

Of the data that `report_on` returns:
- It lists just the decision's payments and held shares, each with its amount and the right class,
  and every relative's status and verdicts.
- Its holdups are just the missing documents that could gain their owner something, as NOTES.md defines
  that, each named once. Everyone with a held share has at least one.

The proofs cover calls that return, and rely on the standard library to compare dates. Which spellings
count as one name is only tested.

## What's only tested
Generated families, with every relation, are compared with a model that tries every way of settling the
pending claims, under the sample scheme and generated ones. That's the check on who is next in line, the
lists of who is behind whom, and that no document but a holdup can change a share. Other generated tests
check that a wrong, uncertified date of birth overpays nobody (where no claim is rejected), that a
rejection reduces no payment before its date, that neither the order of entry nor stray spaces and joiners
in names make a difference, and that the timeline agrees with each day's decision.

Reading the files, which entries are refused or accepted, and printing text and JSON have example tests.
It's proved, though, that no accepted family has the dates out of order that NOTES.md lists, a child who
is born past the 300 days, or two income or disability certificates whose dates don't show which is later.

## What's checked at run time
That a person's proven place is never ahead of their claimed one, that indexes are in range, and that
no number overflows.

## Size
There's no limit on a family's size. A thousand relatives take a second or two, but `decide` takes up to
a minute if they all share at once, since it works out who is next in line to each.
