# Notes

## Open questions about the spec
- **Which answers are "accepted"?** Here an answer is accepted at once, unless it contradicts the
  answers that are already accepted. Then it is *disputed*: it counts for nothing, and goes to a
  senior reviewer. So the earlier answers stand until a senior says otherwise.
- **Does a disputed answer take effect once the answers against it are withdrawn?** Here it doesn't
  until a senior accepts it, so that a withdrawal never joins two groups. "The remaining answers"
  therefore means the remaining accepted ones.
- **What is a "likely" pair?** Here at least 30% of the two records' words are shared. Any two
  records can be a pair, since one catalog may hold duplicates too.
- **Does "unsure" go to a senior?** Here it doesn't. The pair is offered to the other reviewers. If
  they're all unsure, it stays in `pairs_open`, and no route lists it.
- **Should a pair with a dispute be kept from reviewers?** Here it isn't. Once a senior withdraws
  the answer against it, it's offered again, and an answer that comes before their acceptance can
  block it. They then have to withdraw that one too.
- **Should the export show which groups have a dispute?** Here it doesn't. Two records stay in one
  group while an answer of "different" about them waits for a senior.
- **How does an administrator lose access?** Here they can't, even if they leave or their password
  is stolen, and no member's lost password can be reset. Administrators could be allowed to change
  each other, or the first one could outrank the rest.

## Rules that must always hold
1. I am never handed a pair that accepted answers already settle.
2. No group contains two records with an accepted answer of "different".
3. The groups are exactly those that the accepted answers support, also after a withdrawal.
4. I am offered the most similar pair that is free, and no unsettled pair is forgotten.
5. An answer that contradicts accepted ones waits for a senior reviewer, and nobody else can accept
   or reject it.
6. An answer that the service has confirmed is never lost or rewritten. Only its author or a senior
   reviewer can withdraw it.
7. The export lists a record at most once, and only in a group of two or more.
8. The chain that I'm shown for a verdict or against a disputed answer is made of accepted answers,
   supports that verdict, and is a shortest one.

## Other rules
- A record can't be edited or removed, since answers are about its text.
- A word is a run of letters and digits, so "1.5-l" is three words. "™" and "®" are ignored. A sign
  that stands for letters or digits, such as "№" or "½", is read as words of its own, but "m²" and
  "10㎏" are "m2" and "10kg".
- Similarity is rounded down to thousandths, and pairs that tie are offered in the order of their
  ids.
- A record's own wording counts as one of its ten, if an earlier record has it.
- A record is only searched for once, so a pair that an earlier release missed stays missed.
- A reviewer keeps the pair that they hold even if a more similar one turns up. Asking again doesn't
  extend the hold.
- While an upload's pairs are still being found, reviewers are offered those found so far.
- A reviewer has one standing (accepted or disputed) answer for each pair, "unsure" included. To
  change it, they withdraw it and answer again. Once it's withdrawn or rejected, they may be offered
  the pair again.
- An answer that agrees with what was already inferred is accepted too, and goes on supporting the
  group if the others are withdrawn.
- Withdrawing and rejecting are final. The answer stays in its reviewer's list, with who did it.
- A senior may decide a dispute about their own answer.
- Every member can read the groups, the progress and everyone's answers.
- Accounts are disabled and never deleted. A disabled member's answers still count. An administrator
  can't disable or demote an administrator, or make a disabled member one.
