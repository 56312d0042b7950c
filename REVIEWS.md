# Reviews

## 2027-01-07, of a7f4458
**No bug found.** All of this was tried on the built server.

- 60 random runs of 400 steps, compared with a plain model: uploads, moves, changes to `clean`,
  answers, withdrawals, overrulings, holds, paging, the export, odd ids and kills.
- Four reviewers at once on 6,000 records, during 60 moves and 8 kills. The groups agreed with each
  confirmed answer, and 200 later records got as many pairs as a plain search gives.
- Strangers, low roles, a disabled member, repeated requests, bad JSON, bad cursors, and case,
  accents and signs in many scripts.
- Data from the first release and from the one before moves, each killed while it was pairing.
- The largest upload and move in eight kinds of text, an export of 200,000 groups (0.5 s), and
  disputes, moves and an overruling in a group of 20,000. A ninth upload, 10 MB made largely of
  "ﷺ", "½" and "№", got 413 and saved nothing.

### For the owner to decide
README.md or NOTES.md allows each of these, but they could hurt a user. In the first three,
duplicates are never asked about, and nothing says so: the queue just empties.

1. **A move doesn't bring back the matches that were crowded out.** Upload 36 of "Acme classic
   cotton crew shirt COLOR SIZE" and then the same 36 as "Acme cotton crew tee mens short sleeve
   COLOR SIZE", with no catalog. Move them to two clean catalogs. Only 10 of the 36 true pairs are
   offered, and uploading again changes nothing. Uploaded with their catalogs, all 36 are. The
   ticket asks for this, but should there be a way to search again?
2. **Long texts reach the search's limit early.** It's 2,000 wordings if they have 100 words. Upload
   10,000 records, each with 100 random words out of 400, and then 100 of them again, outside that
   catalog, with one word added. 16 of those 100 pairs were missed, though they're 99% alike.
   Should the service report a search that gave up?
3. **One space or sign can hide a short record's match.** None of these is paired:
   "小米无线蓝牙耳机白色" and "小米无线蓝牙耳机 白色", "WH-1000XM4 Sony" and "Sony WH1000XM4", or
   "Levi's 501" and "Levis 501".
4. **Long texts pair far more slowly than README.md's examples.** With descriptions of nearly 1,000
   bytes, two catalogs of 10,000 took 5 minutes. 19 catalogs of the same 1,000 took 9 minutes, and
   the time for each grew from 2 s to a minute.

## 2027-01-07, of df2bd5f
**One bug found,** in large catalogs. This review looked where the one above didn't, on the built
server.

### Bug: an answer that settles very many pairs can't be given, or withdrawn
Ids here are a letter and a number, padded with zeros to 36 bytes, the size of a UUID.

1. Add the clean catalog south.
2. Upload d0 to d9, each "Item number 0", with no catalog.
3. Upload s0 to s99999, "Item number 0" to "Item number 99999", to south, 10,000 at a time. Wait
   until `records_waiting` is 0.
4. As a reviewer, answer "same" to ten questions from `POST /next`. They're d0 with d1 to d9, and
   then d0 with s0.

*Right:* the tenth gets 201 and is accepted, as NOTES.md says of any answer that contradicts
nothing. The group then has 11 records.

*Seen:* it gets 413 `over_memory`, "ask for less at once", though it's a single answer. So does a
retry. `POST /next` hands out that pair again, and the export leaves s0 out of its group.

**The withdrawal is worse.** Upload only s0 in step 3, give the ten answers, which are all accepted,
and then upload the rest of south. Now withdraw the answer about d0 and s0.

*Right:* 200, and s0 leaves the group, since SPEC.md says that a withdrawal leaves exactly the
groups that the remaining answers support.

*Seen:* 413 `over_memory` for its author, for a senior, for an overruling that withdraws it, and
after a restart. The export still has the group of 11. The withdrawal went through once an
administrator had turned south's `clean` off, but nothing tells them to.

| Bytes in an id | Records in south | The tenth answer |
|-|-|-|
| 100 | 50,000 | 413, and so is the withdrawal |
| 36 | 50,000 | 201 in 6 s |
| 36 | 100,000 | 413, and so is the withdrawal |
| 6 | 100,000 | 201 in 10 s |
| 7 | 150,000 | 413 |

The ticket for catalogs names 50,000 records, and README.md 100,000. README.md says that an answer
gets slower with its group's pairs, and that the proofs don't rule out a lack of memory, but it
gives no size at which answers are refused. It takes texts so alike that a few records are paired
with a whole catalog. It also happens with no copies: with just ten such records in a clean north,
a "same" between two single records got 413 once south had 300,000 with ids of 100 bytes.

### What else was tried
- 6,000 random requests with no catalog, sent both to this build and to the last one before
  catalogs, starting from two older releases' data. The replies agreed, apart from times, cursors
  and new answers' ids, which weren't compared.
- Repeats under an `Idempotency-Key`, and one key for two members or two requests.
- Odd names and passwords, a list of 707 members, misplaced and repeated JSON fields, and the order
  of a reviewer's answers across restarts.
- A second server on the same data, data behind a link, an emptied journal and one with a flipped
  bit, and five SIGTERMs during an upload's pairing and a move.
- Full memory, and 3,000 catalogs.

### For the owner to decide
The four above are still open. These two are how the store works, but README.md mentions neither.

1. **An upload can be accepted that there's no memory to pair, and then reviewing stops.** With
   `STET_MEMORY=128M`, all of 205,000 "Acme steel kettle model N" got 200. Pairing stopped with
   179,461 waiting, and a reviewer's `POST /next` and `POST /answers` got 507. No record can be
   removed, so the way out is more memory. With that, pairing went on.
2. **A journal that's cut short, as by an unfinished copy, is taken for a crash.** Without its last
   3,000 bytes, the service started and exported 32 of 50 groups. Its log said only that it had
   removed 94 bytes. README.md doesn't say how to make a backup.
