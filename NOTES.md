# Notes

## Open questions
SPEC.md names no scheme and no file format. These are the choices that its owner should confirm.

- **Does the share of a branch with nobody left lapse?** Here it never does. The other branches
  divide it equally.
- **Can a fact with no certificate rule someone out?** Here it can't. A reported death, marriage or
  age leaves the claim pending until it's certified, since a rival may be the one who reported it.
- **Where does a claimant stand whose date of birth isn't certified?** Here, where the date that
  was entered puts them, so a baby's missing certificate doesn't stop the eldest's pension. With
  no date at all, they might be the eldest, so they stand first in their class.

## Rules that must always hold
1. Nobody is paid while an eligible person stands ahead of them in the same branch.
2. Shares are exact fractions, and never total more than the whole pension.
3. A missing certificate leaves a claim pending. It never qualifies anyone or rules anyone out.
4. A pending claim's share never passes to someone else: however the pending claims are settled,
   nobody turns out to have been paid too much.
5. An eligible person with nobody ahead of them is paid, and while anyone has a claim, all of the
   pension is either paid or held.
6. Whenever a share is held, the decision names a document that's holding it up.
7. The order in which a clerk enters the relatives makes no difference to anyone's share.
