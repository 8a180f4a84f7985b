# Reviews

## 2027-01-09, after whole rupees

### What was tried
- 12,000 generated schemes and families, through the built program, against a separate model written from
  README.md and NOTES.md. It compared each day of the timeline and the account's figures, and checked whole
  rupees against the exact sums. Documents and orders were then entered in three rounds, to look for anyone
  who had been offered or asked to repay too much. Nothing differed.
- Files that are cut short, doubled, swapped or in UTF-16, repeated and misspelled fields, nulls, odd numbers
  and dates, the largest amount, the calendar's ends, and names in Indian scripts or with invisible characters.
- A thousand relatives with scattered dates over sixty years: under 6 seconds for each command.

### Bugs
1. **Some dates that can't both be right are accepted, and a widow's share goes to others.** It takes a
   clerk's slip in a year.
   - Input: in examples/family.json, give Sita `"birth": {"on": "2072-01-01", "certified": true}`, a slip for
     1972. Run `account` with examples/scheme.json and `--through 2026-08-31`.
   - Right answer: exit code 1, naming Sita. NOTES.md says that a file with contradictory entries is refused.
     She can't be born 46 years after her husband's death and 63 years after her sons' birth. The same slip
     in a child's birth is refused.
   - What it did: exit code 0. Her Rs 24,822.58 is to pay to Lav and Kush, and the account doesn't mention her.
     `timeline` gives her 1/2 from 2072-01-01. Only `decide` hints at it, with "not yet born".
   - Also accepted: a mother who is born after the pensioner's death, and a marriage after the person's own
     death. Give Sita a certified death on 2017-05-01, a slip for 2027, and a certified marriage on 2026-12-01,
     and the same money goes to Lav and Kush.

### For the owner to decide
Each of these follows README.md or NOTES.md, but could hurt someone. They use the sample scheme.

1. **A paper that's entered after a rejection takes back months of someone else's pension.** The pensioner died
   on 2026-03-15, and the rate is Rs 9,000. His widow has no proof of marriage, and a certified order rejects
   her claim on 2026-08-01. Her son is offered Rs 40,645.16 through July. Enter her proof, with the order still
   standing, and all of that is to recover from him. Rule 4 doesn't name this exception, though README.md does.
2. **An unproved report of a marriage becomes a debt once the claim is rejected.** A son was paid that same sum
   through July. He is reported, with no certificate, to have married on 2026-04-01, and is rejected from
   2026-08-01. Rs 36,000 is to recover, and none of it is in doubt.
3. **A reported date of death is trusted.** A widow's death is reported for 2026-07-31, and she is due
   Rs 40,645.16. If the certificate then says 2026-04-30, Rs 27,000 of that is to recover.
4. **In whole rupees, a month's later days can take back a rupee with nothing pending.** The pensioner died on
   2026-03-31, the rate is Rs 9,002, and his widow died on 2026-04-10, leaving twins. Through that day she is due
   Rs 3,001. Pay it, and the account through 2026-04-30 says to recover Rs 1, with Rs 2 unallotted.
5. **The ticket's complaint remains where people share.** One of two widows on Rs 9,001 is paid the nearest
   rupee, Rs 4,501, each month. After a year, Rs 12 is to recover. This is NOTES.md's first open question.
6. **A safe rupee can wait on another branch's papers.** At Rs 9,001.50, a widow's half of a full month is
   Rs 4,500.75. The other branch has four children with no income certificates, ahead of an eligible fifth.
   She is due Rs 4,500, though Rs 4,501 fits however they're settled. This is the second open question.
7. **One widow can still take two shares.** "Sita" is accepted beside "Sita" with a zero-width space (U+200B),
   a soft hyphen, U+2060 or U+FEFF in it, which can come with pasted text. The two names print alike.
8. **Money can be in doubt with no document named.** A widow who has her proof is rejected from 2026-08-01, and
   the pensioner's death is uncertified. All that she was paid through July is in doubt, but the account lists
   no holdup, so nothing tells the clerk that the death certificate would settle it.
9. **A document that would release a share isn't always asked for.** A son reports a marriage and then a divorce,
   both uncertified. Only the decree is named, though the marriage certificate alone would also pass the pension
   to his brother.
