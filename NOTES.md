# Notes

## Rules that must always hold
1. Nobody is paid while an eligible person stands ahead of them in the same branch.
2. Shares are exact fractions that never total more than the whole pension, and in no month do everyone's
   due and held total more than that month's pension.
3. A missing certificate never qualifies anyone, and neither it nor an uncertified fact rules anyone out
   by itself. The claim is pending, unless something else rules it out, such as a certified rejection.
   So nobody is ruled out by marital status while certifying a reported change could satisfy the class.
4. A pending claim's share never passes to someone else. However the pending claims are settled, nobody
   turns out to have been paid or offered more than their due, or told to repay too much. This doesn't cover
   a correction to an entry (such as a reported date of death or marriage, or a `since`), a certificate that
   overlaps an earlier one, or a document that's entered after a rejection.
5. An eligible person with nobody ahead of them is paid. While anyone has a claim, all of the pension is paid
   or held, and whenever a share is held, the decision names a document that's holding it up.
6. The order in which a clerk enters the relatives makes no difference to anyone's share.
7. Nobody is paid for a day as unmarried, divorced or widowed if their next change shows that they were married.
8. Once a certified order rejects a claim, nothing is held for it on any day. Before its date, the order reduces
   nobody's payment, and whenever it rules someone out of a class, the account names a document that they
   lacked that day.
9. One person's overpayment never reduces what another is to be paid.
10. What was due to someone who has died never passes to the next in line, and nothing is marked for the heirs
    without a certified death.
11. In whole rupees, each month's pension, and each person's due for it, is a whole number of rupees that's
    less than one rupee from the exact amount.

## Other rules

### Dates
- The pension starts on the day after the pensioner's death, and every claim is pending until that
  death is certified.
- A relative's death ends their claim from the next day. Any other event counts from its own day.
- A person is paid up to the reported date of a death or a marriage, even if it isn't certified.
- Someone born on 29 February reaches an age limit on 1 March, in a year with no such day.
- Days before a disability's `since` aren't claimed, so they aren't pending.

### Documents
- A birth certificate is needed only for an age limit, for order of birth, to rule someone out as not
  yet born, or where a class lists it in its `papers`.
- A birth is the only certified event that meets a paper. A class that lists "pensioner's death
  certificate" or "divorce decree" in its `papers` needs it among the relative's.
- An income or disability certificate replaces any that started earlier, even after it has expired.
- A missing document is a holdup unless, in each class that needs it, someone ahead is already
  eligible or its owner already has all that the class could give them. The others are listed only
  under that relative.
- Names of people and papers match in any case, and ignoring spaces at either end and the zero-width
  joiner and non-joiner. A run of spaces, of any kind, counts as one. Names are printed as entered.
- No list of a person's missing documents names one twice. The first spelling is kept.
- The timeline assumes no renewals, so it shows a share as held from the day after a document expires.

### Marital status
- Until a change is entered, a spouse is widowed, a parent is married and anyone else is unmarried.
- A spouse's divorce from the pensioner and their remarriage are each final, so someone with both needs
  a class that allows `divorced` and `married`. For anyone else, the latest change counts.
- A spouse counts as married from their remarriage on, so a second remarriage needn't be entered.
- Someone who would fail a class's marital condition whichever of their uncertified changes so far proved
  true or false is ruled out at once, for the status that the certified changes alone give. Otherwise
  that class is pending while a change that counts is uncertified.

### Who is paid
- In a class that goes by order of birth, a claimant whose birth isn't certified stands first.
- Someone who is eligible in one class and pending in an earlier one is paid what's theirs either way.
- Next in line means those who would gain if that person stopped qualifying on the day decided.

### Rejections
- Before its date, a certified rejection rules someone out of each class in which they'd be pending,
  whatever the doubt was, and is the reason given. Where they're eligible, they stay so until that date.
  So a son with an unproved report of a marriage loses the days between that and a later rejection.
- While the pensioner's death is uncertified, a rejected claimant isn't asked to repay for the days before the
  rejection on which that certificate is all they lack. Up to the whole pension for those days is in doubt.

### The account
- The most that someone could be due settles each day's pending claims separately, in their favor.
- An account lists a person if their due, held or received isn't zero, so not for payments that cancel out.
  Their holdups are listed either way.
- A death is marked beside what's to pay, as certified or only reported, even if it's after the account's last day.
- A payment counts in full, even if its `through` is before the pension's first day.
- A run of a holdup isn't broken by a change of spelling, and ends on the account's last day at the latest.
  A person's documents are listed in the order, and under the spelling, in which they're first named.

### Whole rupees
- In deciding whether a rupee must wait for a pending claim, anyone whose month is still open is taken to be able
  to end on any paise, which can delay a rupee that was safe. A delayed rupee is held if its owner has a held
  share, and is otherwise unallotted.
- Due and held together are rounded down only if the month would be overspent should every pending claim succeed.
- The most that could be due is rounded down where the dues alone already force that. So with nothing pending,
  a rupee that was paid but isn't due is to recover, and not in doubt.
- An account that ends within a month rounds that month as it stands. Its later days can move a rupee, and so can
  an event that's entered for one of them.
