# Notes

## Open questions about the spec
- What should happen in a group with over about 12 million likely pairs? A change that settles or
  reopens up to 10,000 has to leave the queue right at once, so it reads all of its group's pairs,
  and would then run out of time. Should it go through, and let the queue catch up?

## Rules that must always hold
1. I am never handed a pair that accepted answers and clean catalogs already settle, even while the
   queue catches up.
2. No group contains two records with an accepted answer of "different".
3. The groups are exactly those that the accepted answers support, also after a withdrawal.
4. I am offered the most similar pair that is free, and no unsettled pair is forgotten. After a
   move, a change to `clean`, or an answer, withdrawal or ruling that settles or reopens more than
   10,000 pairs, the queue may lag, but only while `records_waiting` is above 0.
5. An answer that contradicts accepted ones or a clean catalog waits for a senior reviewer, and
   nobody else can accept or reject it.
6. An answer that the service has confirmed is never lost or rewritten. Only its author or a senior
   reviewer can withdraw it.
7. The export lists a record at most once, and only in a group of two or more.
8. The chain that I'm shown for a verdict or against a disputed answer is made of accepted answers
   and at most one clean catalog, supports that verdict, and has the fewest answers.
9. There's always an enabled administrator, even when several act at once.
10. An overruling happens whole or not at all, and leaves exactly the groups that the accepted
    answers then support.
11. A group that holds a record of a disputed answer is never exported without being in
    `in_dispute`.
12. No group holds two records of one clean catalog. A move that would put two there gets 409
    `not_clean`, and moves nothing.
13. If I use no catalog, every reply is as it was before there were catalogs, also on my existing
    data. The exceptions are answers that change over 10,000 pairs, joined words, the pairs of
    identical records, and a disabled member's hold.
14. A request moves all of its records or none, even if the service crashes.
15. A move changes no record's text, no answer and no group.
16. No answer, withdrawal or ruling is refused for the number of pairs that it settles or reopens.
17. Once `records_waiting` is 0, each record that I moved has been searched for again, even if the
    service crashed.

## Other rules
- An answer is accepted at once, unless it contradicts those that are accepted already, or a clean
  catalog. Then it's disputed, and counts for nothing.
- A disputed answer waits for a senior even after those against it are withdrawn, or the catalog
  against it stops being clean or loses the record. Its pair may be offered meanwhile.
- Any two records can be a likely pair, even from one upload.
- A record can't be edited or removed, since answers are about it as it was. It can be moved to
  another catalog, but not back to none.
- A move is refused for the first of these that applies: the list is too long, the catalog is
  unknown, an id is unknown, a group would have two records of a clean catalog. Its limit of 10,000
  is on the list as it's sent, and an id that no record could have is unknown like any other.
- `clean` has no default, so adding or changing a catalog without it gets 400.
- An upload's `catalog` that's no valid name gets 404 `no_catalog`, as any unknown one does, even if
  the upload is empty. A null is the same as no catalog.
- A catalog's count of `records` includes those that wait to be paired.
- A word is a run of letters and digits, so "1.5-l" has 1, 5, l and the joined word 5l. "™" and "®"
  are ignored. A sign that stands for letters or digits, such as "№" or "½", is read as words of its
  own, but "m²" and "10㎏" are "m2" and "10kg".
- Only `-`, `'` and `’` join words, and only with a letter or digit right on each side. Other dashes
  and quotes, such as "–", "‑" and "‘", just part them.
- Records that an earlier release stored are found by today's words, and their pairs keep the
  similarity that they had.
- Similarity is rounded down to thousandths, and pairs that tie are offered in the order of their
  ids.
- A record's own wording counts as one of a search's ten, if an earlier record there has it.
- Records with no words at all, such as "?", aren't paired, even with each other.
- A wording that several other catalogs have is one wording, with the lowest of their ids.
- A record is only searched for again when it changes catalog. So a pair that an earlier release
  missed stays missed until then, even if that release had moved the record and finished.
- A record that's moved again before its search, or is moved while it waits for its first, is
  searched for once, in its latest catalog.
- A reviewer keeps the pair that they hold even if a more similar one turns up. Asking again doesn't
  extend the hold.
- Disabling a member ends their hold, and enabling them doesn't bring it back. Logging out, a new
  role or a new password doesn't end it.
- While an upload's pairs are still being found, reviewers are offered those found so far.
- While the queue catches up, `records_waiting` also counts the records whose pairs are still to be
  checked, in any catalog. A reviewer may then get 204, or a less similar pair, though a better one
  is open. The unsure list follows at once.
- Setting `clean` to what it is already changes nothing, and nor does a move that moves no record.
- Of two chains that tie, one that needs no clean catalog is the one shown.
- A dispute that rests on a clean catalog lists that catalog's two `records` first.
- A reviewer has one standing (accepted or disputed) answer for each pair, "unsure" included. To
  change it, they withdraw it and answer again. Once it's withdrawn or rejected, they may be offered
  the pair again.
- An answer that agrees with what was already inferred is accepted too, and goes on supporting the
  group if the others are withdrawn.
- Withdrawing and rejecting are final. The answer stays in its reviewer's list, with who did it.
- A senior may decide a dispute about their own answer.
- An overruling may withdraw any accepted answer, even one that's in no chain against the disputed
  one. Its limit of 100 is on the list as it's sent, repeats included.
- An overruling is refused for the first of these that applies: the disputed answer is unknown or
  isn't disputed, an id to withdraw is unknown, one isn't accepted, a contradiction would remain.
- A pair that a reviewer is unsure of is still offered to the others.
- Every member can read the groups, the progress and everyone's answers.
- Accounts are disabled and never deleted. A disabled member's answers still count.
- An administrator may change the role, access or password of any member but themselves. A disabled
  member stays disabled when they get a new role or password.
