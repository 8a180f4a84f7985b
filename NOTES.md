# Notes

## Open questions
- **Must a spouse's second remarriage be entered?** A divorce or widowhood is refused unless the person counts as
  married just before it. A spouse's remarriage is final, so here they count as married from then on, and a wife
  who is entered as married, widowed and widowed again is accepted. She's never paid as single for those days.

## Rules that must always hold
1. Nobody is paid while an eligible person stands ahead of them in the same branch.
2. Shares are exact fractions, and never total more than the whole pension.
3. A missing certificate leaves a claim pending, unless a certified order rejects the claim. By itself,
   it never qualifies anyone or rules anyone out.
4. A pending claim's share never passes to someone else: however the pending claims are settled,
   nobody turns out to have been paid too much. This doesn't cover a certificate that later corrects
   the reported date of a death or a marriage, a corrected `since`, a certificate that overlaps an
   earlier one, or a document that's entered after a rejection.
5. An eligible person with nobody ahead of them is paid, and while anyone has a claim, all of the
   pension is either paid or held.
6. Whenever a share is held, the decision names a document that's holding it up.
7. The order in which a clerk enters the relatives makes no difference to anyone's share.
8. Once a claim is rejected by a certified order, nothing is held for it on any day.
9. A rejection never reduces what anyone is paid for a day before its date.
10. Nobody is ruled out by marital status while certifying a reported change could satisfy the class.
11. An uncertified fact never rules anyone out. A reported death, marriage or age leaves the claim pending,
    unless something else rules it out. A disability's `since` is the first day claimed, so earlier days
    aren't pending.
12. However the pending claims are settled, nobody turns out to have been told to repay too much, or
    offered more than their due. This doesn't cover a correction to an entry, or rule 4's other exceptions.
13. In no month do everyone's due and held total more than the pension.
14. One person's overpayment never reduces what another is to be paid, and what was due to someone who
    has died never passes to the next in line.
15. With whole rupees, each month's pension, and each person's due for it, is a whole number of rupees
    that's less than one rupee from the exact amount.
16. A scheme that doesn't ask for whole rupees gets every figure to the paisa, untouched by their rounding.
17. Nobody is paid for a day as unmarried, divorced or widowed if their next change shows that they were married.
18. Whenever a rejection rules someone out of a class before its date, the account names a document that they
    lacked that day.
19. Nothing is marked for the heirs without a certified death.

## Other rules
- The pension starts on the day after the pensioner's death, and every claim is pending until that
  death is certified.
- A relative's death ends their claim from the next day. Any other event counts from its own day.
- A person is paid up to the reported date of a death or a marriage, even if it isn't certified.
- Before its date, a certified rejection rules someone out of each class in which they'd be pending,
  and is the reason given. Where they're eligible, they stay so until that date.
- That's so whatever the doubt was. An eligible son who is reported, with no certificate, to have married,
  and whose claim is later rejected, loses the days in between.
- A birth is the only certified event that meets a paper. A class that lists "pensioner's death
  certificate" or "divorce decree" in its `papers` needs it among the relative's.
- Someone born on 29 February reaches an age limit on 1 March, in a year with no such day.
- A birth certificate is needed only for an age limit, for order of birth, to rule someone out as not
  yet born, or where a class lists it in its `papers`.
- In a class that goes by order of birth, a claimant whose birth isn't certified stands first.
- An empty branch's share goes to the other branches, equally.
- Until a change is entered, a spouse is widowed, a parent is married and anyone else is unmarried.
- A spouse's divorce from the pensioner and their remarriage are each final, so someone with both needs
  a class that allows `divorced` and `married`. For anyone else, the latest change counts.
- Someone who would fail a class's marital condition whichever of their uncertified changes so far proved
  true or false is ruled out at once, for the status that the certified changes alone give. Otherwise
  that class is pending while a change that counts is uncertified.
- An income or disability certificate replaces any that started earlier, even after it has expired.
  So where someone has several of one kind, the file is refused if two have the same `from`, or if one
  has no `from` and its `until` isn't earlier than every other's `from`.
- No list of a person's missing documents names one twice. The first spelling is kept.
- The timeline assumes no renewals, so it shows a share as held from the day after a document expires.
- Someone who is eligible in one class and pending in an earlier one is paid what's theirs either way.
- A missing document is a holdup unless, in each class that needs it, someone ahead is already
  eligible or its owner already has all that the class could give them. The others are listed only
  under that relative.
- Next in line means those who would gain if that person stopped qualifying on the day decided.
- Names of people and papers match in any case, and ignoring spaces at either end and the zero-width
  joiner and non-joiner. A run of spaces, of any kind, counts as one. Names are printed as entered.
- A file with an unknown field or contradictory entries is refused, and nothing is decided. That includes
  a death or a marital change before the birth, and a disability certificate dated before its `since`.
- A month's days are added exactly, and then rounded once: down to the paisa, or with `whole_rupees` to the
  nearest rupee, with 50 paise going up. Relief isn't rounded by itself, and rates and payments never are.
- In whole rupees, if the nearest rupees come to more than the pension, those furthest from the next rupee are
  rounded down until the month fits. Those with the same paise are treated alike, and what's left is unallotted.
- In whole rupees, a rupee isn't offered while settling a pending claim could take it back. Anyone whose month is
  still open is taken to be able to end on any paise, which can delay a rupee that was safe.
- In whole rupees, due and held together are rounded down only if the month would be overspent should every
  pending claim succeed. A delayed rupee is held if its owner has a held share, and is otherwise unallotted.
- In whole rupees, the most that could be due is rounded down where the dues alone already force that. So
  with nothing pending, a rupee that was paid but isn't due is to recover, and not in doubt.
- In whole rupees, an account that ends within a month rounds that month as it stands. Its later days can
  move a rupee, and so can an event that's entered for one of them.
- Only what was received beyond the most that could be due is recovered. Each day's pending claims are
  settled separately for that, in the person's favor.
- An account lists a person if their due, held or received isn't zero, so not for payments that cancel out.
  Their holdups are listed either way.
- A death is marked beside what's to pay, as certified or only reported, even if it's after the account's last day.
- A payment counts in full, even if its `through` is before the pension's first day.
- A run of a holdup isn't broken by a change of spelling, and ends on the account's last day at the latest.
  A person's documents are listed in the order, and under the spelling, in which they're first named.
- While the pensioner's death is uncertified, a rejected claimant isn't asked to repay for the days before the
  rejection on which that certificate is all they lack. Up to the whole pension for those days is in doubt.
