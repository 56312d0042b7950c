# Notes

## Open questions about the spec
None.

## Rules that must always hold
1. I am never handed a pair that accepted answers and clean catalogs already settle, even while the
   queue catches up.
2. No group holds two records with an accepted answer of "different", or two records of one clean
   catalog.
3. The groups are exactly those that the accepted answers support, also after a withdrawal or an
   overruling. An overruling happens whole or not at all.
4. I am offered the most similar pair that is free, and no unsettled pair is forgotten. After a
   move, a change to `clean`, or an answer, withdrawal or ruling that settles or reopens more than
   10,000 pairs, the queue may lag, but only while `records_waiting` is above 0.
5. An answer that contradicts accepted ones or a clean catalog waits for a senior reviewer, and
   nobody else can accept or reject it.
6. An answer that the service has confirmed is never lost or rewritten. Only its author or a senior
   reviewer can withdraw it.
7. No answer, withdrawal or ruling is refused for the number of pairs that it settles or reopens,
   within README.md's limit on the size of a group.
8. The export lists a record at most once, and only in a group of two or more. A group that holds a
   record of a disputed answer is also in `in_dispute`.
9. The chain that I'm shown for a verdict or against a disputed answer is made of accepted answers
   and at most one clean catalog, supports that verdict, and has the fewest answers.
10. A move takes all of its records or none, and changes no text, answer or group. Once
    `records_waiting` is 0, each moved record has been searched for again. Both hold even if the
    service crashes.
11. There's always an enabled administrator, even when several act at once.
12. Data that an earlier release wrote still opens.

## Other rules
### Records and catalogs
- A record can't be edited or removed, since answers are about it as it was. It can be moved to
  another catalog, but not back to none.
- An upload's `catalog` that's no valid name gets 404 `no_catalog`, as any unknown one does, even if
  the upload is empty. A null is the same as no catalog.
- `clean` has no default, so adding or changing a catalog without it gets 400.
- Setting `clean` to what it is already changes nothing, and nor does a move that moves no record.
- A catalog's count of `records` includes those that wait to be paired.
- A move is refused for the first of these that applies: the list is too long, the catalog is
  unknown, an id is unknown, a group would have two records of a clean catalog. Its limit of 10,000
  is on the list as it's sent, and an id that no record could have is unknown like any other.

### Words and likely pairs
- A word is a run of letters and digits, so "1.5-l" has 1, 5, l and the joined word 5l. "™" and "®"
  are ignored. A sign that stands for letters or digits, such as "№" or "½", is read as words of its
  own, but "m²" and "10㎏" are "m2" and "10kg".
- A sign only joins words if it has a letter or digit right on each side. Other dashes and quotes,
  such as "–", "‑" and "‘", just part them.
- Records with no words at all, such as "?", aren't paired, even with each other.
- Similarity is rounded down to thousandths, and pairs that tie are offered in the order of their
  ids.
- A record's own wording counts as one of a search's ten, if an earlier record there has it.
- A wording that several other catalogs have is one wording, with the lowest of their ids.
- A record that's moved again before its search, or is moved while it waits for its first, is
  searched for once, in its latest catalog.
- Records that an earlier release stored are found by today's words, and their pairs keep the
  similarity that they had.
- A record is only searched for again when it changes catalog. So a pair that an earlier release
  missed stays missed until then, even if that release had moved the record and finished.

### Handing out
- While an upload's pairs are still being found, reviewers are offered those found so far.
- While the queue catches up, `records_waiting` also counts the records whose pairs are still to be
  checked, in any catalog. A reviewer may then get a less similar pair, though a better one is open.
- A reviewer keeps the pair that they hold even if a more similar one turns up. Asking again doesn't
  extend the hold.
- Enabling a member doesn't bring back their hold. Logging out, a new role or a new password doesn't
  end one.
- A pair that a reviewer is unsure of is still offered to the others.

### Answers and disputes
- A reviewer has one standing (accepted or disputed) answer for each pair, "unsure" included. To
  change it, they withdraw it and answer again. Once it's withdrawn or rejected, they may be offered
  the pair again.
- An answer that agrees with what was already inferred is accepted too, and goes on supporting the
  group if the others are withdrawn.
- Withdrawing and rejecting are final. The answer stays in its reviewer's list, with who did it.
- A disputed answer counts for nothing. It waits for a senior even after those against it are
  withdrawn, or the catalog against it stops being clean or loses the record. Its pair may be
  offered meanwhile.
- Of two chains that tie, one that needs no clean catalog is the one shown.
- A dispute that rests on a clean catalog lists that catalog's two `records` first.
- A senior may decide a dispute about their own answer.
- An overruling may withdraw any accepted answer, even one that's in no chain against the disputed
  one. Its limit of 100 is on the list as it's sent, repeats included.
- An overruling is refused for the first of these that applies: the disputed answer is unknown or
  isn't disputed, an id to withdraw is unknown, one isn't accepted, a contradiction would remain.

### Members
- Accounts are disabled and never deleted. A disabled member's answers still count.
- A disabled member stays disabled when they get a new role.
