# Reviews

## 2027-01-07, of a7f4458
**No bug found.** All of this was tried on the built server.

- 60 random runs of 400 steps, compared with a plain model: uploads, moves, changes to `clean`,
  answers, withdrawals, overrulings, holds, paging, the export, odd ids and kills.
- Four reviewers at once on 6,000 records, during 60 moves and 8 kills. The groups agreed with each
  confirmed answer, and 200 later records got as many pairs as a plain search gives.
- Strangers, low roles, a disabled member, repeated requests, bad JSON, bad cursors, and case,
  accents and signs in many scripts.
- Data from the first release and from the one before moves, each killed while it was pairing.
- The largest upload and move in eight kinds of text, an export of 200,000 groups (0.5 s), and
  disputes, moves and an overruling in a group of 20,000. A ninth upload, 10 MB made largely of
  "ﷺ", "½" and "№", got 413 and saved nothing.

### For the owner to decide
README.md or NOTES.md allows each of these, but they could hurt a user. In the first three,
duplicates are never asked about, and nothing says so: the queue just empties.

1. **A move doesn't bring back the matches that were crowded out.** Upload 36 of "Acme classic
   cotton crew shirt COLOR SIZE" and then the same 36 as "Acme cotton crew tee mens short sleeve
   COLOR SIZE", with no catalog. Move them to two clean catalogs. Only 10 of the 36 true pairs are
   offered, and uploading again changes nothing. Uploaded with their catalogs, all 36 are. The
   ticket asks for this, but should there be a way to search again?
2. **Long texts reach the search's limit early.** It's 2,000 wordings if they have 100 words. Upload
   10,000 records, each with 100 random words out of 400, and then 100 of them again, outside that
   catalog, with one word added. 16 of those 100 pairs were missed, though they're 99% alike.
   Should the service report a search that gave up?
3. **One space or sign can hide a short record's match.** None of these is paired:
   "小米无线蓝牙耳机白色" and "小米无线蓝牙耳机 白色", "WH-1000XM4 Sony" and "Sony WH1000XM4", or
   "Levi's 501" and "Levis 501".
4. **Long texts pair far more slowly than README.md's examples.** With descriptions of nearly 1,000
   bytes, two catalogs of 10,000 took 5 minutes. 19 catalogs of the same 1,000 took 9 minutes, and
   the time for each grew from 2 s to a minute.
