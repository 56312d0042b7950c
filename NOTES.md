# Notes

## Open questions about the spec
- **Which answers are "accepted"?** Here an answer is accepted at once, unless it contradicts the
  answers that are already accepted. Then it is *disputed*: it counts for nothing, and goes to a
  senior reviewer. So the earlier answers stand until a senior says otherwise.
- **Does a disputed answer take effect once the answers against it are withdrawn?** Here it doesn't
  until a senior accepts it, so that a withdrawal never joins two groups. "The remaining answers"
  therefore means the remaining accepted ones.
- **What is a "likely" pair?** Here at least 30% of the two records' words are shared. Any two
  records can be a pair, since one catalog may hold duplicates too.
- **Does "unsure" go to a senior?** Here it doesn't. The pair is offered to the other reviewers.

## Rules that must always hold
1. I am never handed a pair that accepted answers already settle.
2. No group contains two records with an accepted answer of "different".
3. The groups are exactly those that the accepted answers support, also after a withdrawal.
4. I am offered the most similar pair that is free, and no unsettled pair is forgotten.
5. An answer that contradicts accepted ones waits for a senior reviewer, and nobody else can accept
   or reject it.
6. An answer that the service has confirmed is never lost or rewritten. Only its author or a senior
   reviewer can withdraw it.
