# Reviews

## 2027-01-09, after whole rupees

### What was tried
- 12,000 generated schemes and families, through the built program, against a separate model written from
  README.md and NOTES.md. It compared each day of the timeline and the account's figures, and checked whole
  rupees against the exact sums. Documents and orders were then entered in three rounds, to look for anyone
  who had been offered or asked to repay too much. Nothing differed.
- Files that are cut short, doubled, swapped or in UTF-16, repeated and misspelled fields, nulls, odd numbers
  and dates, the largest amount, the calendar's ends, and names in Indian scripts or with invisible characters.
- A thousand relatives with scattered dates over sixty years: under 6 seconds for each command.

### Bugs
1. **Some dates that can't both be right are accepted, and a widow's share goes to others.** It takes a
   clerk's slip in a year.
   - Input: in examples/family.json, give Sita `"birth": {"on": "2072-01-01", "certified": true}`, a slip for
     1972. Run `account` with examples/scheme.json and `--through 2026-08-31`.
   - Right answer: exit code 1, naming Sita. NOTES.md says that a file with contradictory entries is refused.
     She can't be born 46 years after her husband's death and 63 years after her sons' birth. The same slip
     in a child's birth is refused.
   - What it did: exit code 0. Her Rs 24,822.58 is to pay to Lav and Kush, and the account doesn't mention her.
     `timeline` gives her 1/2 from 2072-01-01. Only `decide` hints at it, with "not yet born".
   - Also accepted: a mother who is born after the pensioner's death, and a marriage after the person's own
     death. Give Sita a certified death on 2017-05-01, a slip for 2027, and a certified marriage on 2026-12-01,
     and the same money goes to Lav and Kush.

### For the owner to decide
Each of these follows README.md or NOTES.md, but could hurt someone. They use the sample scheme.

1. **A paper that's entered after a rejection takes back months of someone else's pension.** The pensioner died
   on 2026-03-15, and the rate is Rs 9,000. His widow has no proof of marriage, and a certified order rejects
   her claim on 2026-08-01. Her son is offered Rs 40,645.16 through July. Enter her proof, with the order still
   standing, and all of that is to recover from him. Rule 4 doesn't name this exception, though README.md does.
2. **An unproved report of a marriage becomes a debt once the claim is rejected.** A son was paid that same sum
   through July. He is reported, with no certificate, to have married on 2026-04-01, and is rejected from
   2026-08-01. Rs 36,000 is to recover, and none of it is in doubt.
3. **A reported date of death is trusted.** A widow's death is reported for 2026-07-31, and she is due
   Rs 40,645.16. If the certificate then says 2026-04-30, Rs 27,000 of that is to recover.
4. **In whole rupees, a month's later days can take back a rupee with nothing pending.** The pensioner died on
   2026-03-31, the rate is Rs 9,002, and his widow died on 2026-04-10, leaving twins. Through that day she is due
   Rs 3,001. Pay it, and the account through 2026-04-30 says to recover Rs 1, with Rs 2 unallotted.
5. **The ticket's complaint remains where people share.** One of two widows on Rs 9,001 is paid the nearest
   rupee, Rs 4,501, each month. After a year, Rs 12 is to recover. This is NOTES.md's first open question.
6. **A safe rupee can wait on another branch's papers.** At Rs 9,001.50, a widow's half of a full month is
   Rs 4,500.75. The other branch has four children with no income certificates, ahead of an eligible fifth.
   She is due Rs 4,500, though Rs 4,501 fits however they're settled. This is the second open question.
7. **One widow can still take two shares.** "Sita" is accepted beside "Sita" with a zero-width space (U+200B),
   a soft hyphen, U+2060 or U+FEFF in it, which can come with pasted text. The two names print alike.
8. **Money can be in doubt with no document named.** A widow who has her proof is rejected from 2026-08-01, and
   the pensioner's death is uncertified. All that she was paid through July is in doubt, but the account lists
   no holdup, so nothing tells the clerk that the death certificate would settle it.
9. **A document that would release a share isn't always asked for.** A son reports a marriage and then a divorce,
   both uncertified. Only the decree is named, though the marriage certificate alone would also pass the pension
   to his brother.

## 2027-01-09, a second look

### What was tried
- Life histories that are entered in part, twice or as a clerk might misread them, overlapping certificates, and
  entries for one relative that bear on another. These gave the bug and the cases below.
- What the last review didn't compare, on 2,000 generated schemes and families: who is next in line, against
  really rejecting each person; who is behind whom; each run of holdups, against `decide` on every day; and the
  text of balances, holdups and next in line, against the JSON. Nothing differed.
- 799 changes of one value in a scheme or family, at every depth: a wrong type, an unknown field or capitals.
  Only names in capitals and amounts in quotes, such as `"9000"`, were accepted.
- Links, pipes, folders, a byte-order mark, deep nesting, the program's own output as its input, and options in
  any order. README.md's library example compiles. If `--on` is given twice, the last one counts.
- Sixty years for twenty relatives, each with an income certificate and three papers that lapse on scattered days.
  Renewed yearly, the account took 0.8 s, or 1.9 s with names in Hindi. Renewed monthly, it took 8 s, or 11 s.
  That's slower than README.md's lighter cases, but not a bug.

The program hasn't changed since the last review, so its bug and its nine cases still stand.

### Bugs
All the cases here use the sample scheme. The pensioner's death on 2026-03-15 is certified, and the rate is
Rs 9,000. Unless a case says otherwise, each child has a certified birth and an income certificate for Rs 0
from 2026-03-01.

1. **Someone whose divorce or widowhood is certified is paid as unmarried until that day.** It takes a clerk who
   enters the certificate that was brought in, and not the wedding before it.
   - Input: a daughter, Anu, born 2003-01-01, whose `marital_changes` are just
     `[{"became": "widowed", "on": "2026-12-01", "certified": true}]`. Her brother Bala, born 2008-01-01, has a
     payment of 85645.16 through 2026-12-31. Run `account` through that day, and `decide` on 2026-11-30.
   - Right answer: exit code 1, asking for her marriage, or else her days before December pending on it. Her
     husband's death certificate shows that she was married, and the file doesn't say since when. NOTES.md takes
     her to be unmarried until a change is entered, but it also says that contradictory entries are refused, and
     nobody goes from unmarried to widowed. SPEC.md says that a missing certificate never silently passes a claim on.
   - What it did: exit code 0. Rs 76,645.16 is to pay to Anu and to recover from Bala, with nothing in doubt and no
     document named. `decide` pays her as an unmarried "child under 25" on the day before her husband's death.
     Enter her certified marriage on 2024-01-01, and she is due nothing, and Bala is due all that he received.
   - The same happens to a son with only a certified divorce. And where the widow's class also allows `divorced`,
     a wife who is divorced in 2010 and widowed in 2020, so must have remarried, takes half from the real widow.

### For the owner to decide
Each of these follows README.md or NOTES.md, but could hurt someone.

1. **Naming a son's father as `other_parent` gives him a branch of his own.** In examples/family.json, give Lav
   `"other_parent": "Ram Prasad"`, who is his father. That reads as "no other parent", so Lav is paid 1/3, and
   Sita and Uma fall from 1/2 to 1/3. Nothing warns of it: he is printed as "son of Ram Prasad", which is true.
2. **An uncertified `since` rules someone out, though rule 11 says that no uncertified fact does.** Amit, born
   1990-01-01, claims a disability since 2026-09-01, with no certificate. His sister, born 1995-01-01, is offered
   Rs 49,645.16 through August. His certificate then runs from 2026-03-01, and once `since` is corrected, all of
   that is to recover from her. Rule 4 doesn't name this exception.
3. **The certificate that's asked for can take back days that weren't pending.** Amit, born 2003-01-01, earns
   Rs 20,000 on a certificate from 2026-03-01 until 2026-06-30, so Bala is offered Rs 31,645.16. From July, Amit's
   income certificate is the holdup. It comes for the financial year from 2026-04-01, showing Rs 0, and Rs 27,000
   is to recover from Bala. Nothing says that the two certificates disagree, and rule 4 doesn't name this either.
4. **A lapsed certificate becomes a debt once a claim is rejected, for whatever reason.** Amit, born 2003-01-01,
   is paid Rs 85,645.16 through 2026, though his income certificate ran out on 2026-03-31. An order ends his claim
   from 2027-01-01. Rs 81,000 is to recover and to pay to Bala, with nothing in doubt, and the gap isn't listed.
5. **A rejection is for life, and for every class.** A married daughter, born 1990-01-01, is rejected on 2026-06-01
   and widowed on 2026-12-01, all certified. She would now be a "dependent daughter", but nobody is paid. The file
   has no way to enter a fresh claim, short of deleting the order.
6. **An unproved report of a death sends arrears to the heirs.** A widow's death on 2026-07-31 is uncertified, and
   the account is still waiting for the certificate, but it says "to pay 40645.16 for their heirs".
7. **A mother counts as married though the father's death is certified in the same file.** Limit "dependent mother"
   to the `widowed`, and list the father as dead since 2010. She is ruled out as "married", with no document named,
   until the clerk enters that death again among her own changes.
8. **A short certificate cancels a permanent one.** A son has an 80% disability certificate from 2010 with no end,
   and another for 2020 alone. His whole pension is held for a "disability certificate" that's on file.
9. **More ways for one widow to take two shares,** beside case 7 of the last review: "D'Souza" with a straight and
   a curly apostrophe, and a Malayalam name that ends in U+0D7C or in its older spelling, U+0D30 U+0D4D U+200D.
