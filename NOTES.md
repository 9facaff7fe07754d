# Notes

## Open questions
The spec is a brief, so these are decisions that the owner may want to reverse.

- **What are a line's "hours"?** An amount for each person on one date, and not a window on the clock or a pool. Three heads for two hours lets three people work up to two hours each. One person can't use another's share.
- **What is overtime?** The minutes worked in a day beyond those scheduled for it. They are taken to be the day's last minutes, which fixes when the overtime began.
- **What if consent comes while overtime is under way?** All of that person's minutes under it are late.
- **Who gets an approval when too many people worked?** Requests name no people, so a fixed rule picks them (below). It doesn't try every combination. If people can only be covered by adding several approvals together, it may show minutes as without consent that another split would cover.
- **Does overtime without consent earn time off?** No. Only a condition of the council's does. The council can attach one to a late consent.
- **Can a closed month be corrected?** No. It takes no more timesheets, requests or consent, and can't be reopened.
- **Who holds the admin's token?** It can make an account for either side, so it should be someone whom both trust.

## Rules that must always hold
1. No overtime minute is counted twice or goes missing. It's under exactly one approval, or shown as without consent.
2. An approval never covers more people, or more minutes for a person, than the council agreed to, nor another department or date.
3. Consent that was given after the overtime began is always shown as late.
4. Time off that I'm owed only goes away when I take it afterward, or when the overtime is matched anew in an open month. Closing a month never erases it.
5. Only the council gives consent, never for more than was asked, and its answer is final.
6. A month closes only when both sides have signed the same, current report, and then nothing in it changes.

## Other rules
- Consent given in advance is matched first, the longest approval first, and then the earliest decided. Late consent is matched to what's left, in the order in which it was given.
- An approval's places go to those with the most overtime still uncovered. Ties go by personnel number, compared as text.
