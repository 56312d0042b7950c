# Duplicate Record Review

An HTTP service that asks reviewers whether pairs of records match, and skips every question whose
answer follows from earlier ones. If A is the same as B, and B as C, nobody is asked about A and C.
If C also differs from D, nobody is asked about A and D. Nor is anyone asked about two records of a
catalog that's known to have no duplicates.

## Running it

    stet build
    ADMIN_NAME=root ADMIN_PASSWORD='a long password' tmp/main

It listens on 127.0.0.1:8080 (`HOST`, `PORT`), and keeps its data in data/ (`DATA`). In another
shell:

    token=$(curl -s 127.0.0.1:8080/login --json '{"name":"root","password":"a long password"}' |
      sed 's/.*"token":"\([^"]*\)".*/\1/')
    api() { route=$1; shift; curl -s "127.0.0.1:8080$route" -H "Authorization: Bearer $token" "$@"; echo; }

    api /records --json '{"records":[{"id":"a","text":"Acme red kettle"},
      {"id":"b","text":"Kettle, red (Acme)"},{"id":"c","text":"Acme red kettle 2L"}]}'
    sleep 1
    api /next -X POST    # a and b
    api /answers --json '{"a":"a","b":"b","verdict":"same"}'
    api /next -X POST    # a and c
    api /answers --json '{"a":"a","b":"c","verdict":"same"}'
    api /next -X POST    # nothing, since b and c follows
    api /groups          # {"groups":[["a","b","c"]],"in_dispute":[]}

### Combining two catalogs
Say which catalog each upload is from, and call it `clean` if it lists no product twice. On a new
service:

    api /catalogs --json '{"name":"north","clean":true}'
    api /catalogs --json '{"name":"south","clean":true}'
    api /records --json '{"catalog":"north","records":[{"id":"n1","text":"Acme kettle red"},
      {"id":"n2","text":"Acme kettle blue"}]}'
    api /records --json '{"catalog":"south","records":[{"id":"s1","text":"Red kettle (Acme)"},
      {"id":"s2","text":"Blue kettle, Acme, 2L"}]}'
    sleep 1
    api /progress        # 6 pairs, of which 4 are open
    api /next -X POST    # n1 and s1
    api /answers --json '{"a":"n1","b":"s1","verdict":"same"}'
    api '/verdict?a=n2&b=s1'    # different, since s1 is n1, and north has both n1 and n2
    api /next -X POST    # n2 and s2
    api /answers --json '{"a":"n2","b":"s2","verdict":"same"}'
    api /next -X POST    # nothing
    api /groups          # {"groups":[["n1","s1"],["n2","s2"]],"in_dispute":[]}

If north turns out to have duplicates after all:

    api /catalogs/north -X PATCH --json '{"clean":false}'

### Moving records
Records that were uploaded with no catalog, or the wrong one, can be moved. They keep their
answers, and are searched for again. On a new service:

    api /catalogs --json '{"name":"north","clean":true}'
    api /records --json '{"records":[{"id":"n1","text":"Acme kettle red"},
      {"id":"n2","text":"Acme kettle blue"},{"id":"s1","text":"Red kettle (Acme)"}]}'
    sleep 1
    api /progress    # 3 pairs, all open
    api /catalogs/north/records --json '{"ids":["n1","n2"]}'    # {"moved":2,"unchanged":0}
    sleep 1
    api /progress    # 3 pairs, of which 2 are open, since north has both n1 and n2

A move is refused if a clean catalog would have two records of one group:

    api /answers --json '{"a":"n1","b":"s1","verdict":"same"}'
    api /catalogs/north/records --json '{"ids":["s1"]}'    # 409 not_clean, with n1 and s1

Then withdraw an answer that joins the two, move one of them elsewhere, or turn `clean` off.

### Getting back in
If no administrator can log in, restart the service with an `ADMIN_NAME` that has never been
used, and an `ADMIN_PASSWORD`. That adds an administrator, who can set the others' passwords, or
enable or disable them. Restarting with a name that's been used changes nothing.

### Upgrading
The first start on an earlier release's data may work out its records' words again, and that release
can't open the data afterwards. So stop the service and copy its data folder first. That start took
30 s for 10,000 identical records of 500 words.

## Routes
The roles are `reviewer`, `senior` and `admin`, and each may do all that the ones before it may.

| Route | Who | What it does |
|-|-|-|
| `POST /login` | anyone | Takes `name` and `password`, and returns a bearer `token` |
| `POST /logout`, `POST /password` | reviewer | Ends the session, or replaces `old_password` with `password` |
| `POST /members`, `GET /members` | admin | Adds a member from `name`, `password` and `role`, or lists them |
| `PATCH /members/:id` | admin | Sets `role` or `disabled` of any other member. One's own id gets 403. Disabling a member frees the pair that they hold |
| `POST /members/:id/password` | admin | Sets another member's `password` and ends their sessions. A disabled member stays disabled |
| `POST /catalogs` | admin | Adds a catalog from `name` (1 to 40 of a-z, 0-9 and "-") and `clean`. A used name gets 409 `name_taken` |
| `GET /catalogs` | reviewer | Lists the `catalogs` by `name`, with `clean` and a count of `records` |
| `PATCH /catalogs/:name` | admin | Sets `clean`. Turning it on gets 409 `not_clean` if a group holds two of its records, such as `a` and `b` |
| `POST /catalogs/:name/records` | admin | Moves all or none of up to 10,000 records, by their `ids`, into the catalog. It counts them as `moved`, or as `unchanged` if they're there already or repeated. An unknown catalog gets 404 `no_catalog`, and an unknown id 404 `no_record`. If the catalog is clean and a group would hold two of its records, such as `a` and `b`, that's 409 `not_clean` |
| `POST /records` | admin | Adds all or none of up to 10,000 `records` (16 MiB), each with an `id` of up to 100 bytes and a `text` of up to 1,000. They're from the optional `catalog`, and an unknown one gets 404 `no_catalog`. Repeating a record is harmless, but its id with another text or catalog gets 409 `id_taken` |
| `GET /progress` | reviewer | Counts `records`, `records_waiting` to be paired, searched for after a move or checked again, `pairs`, `pairs_open` and `disputes` |
| `POST /next` | reviewer | Hands out the most similar open pair, which is then kept from the others for 15 minutes. It's 204 if there's none for you now |
| `POST /answers` | reviewer | Takes `a`, `b` and a `verdict` of `same`, `different` or `unsure`, about any two records. The reply's `status` is `accepted`, or `disputed` if it contradicts accepted answers or a clean catalog |
| `GET /answers` | reviewer | Lists your answers, or those of `?reviewer=ID`, newest first |
| `DELETE /answers/:id` | its author, or a senior | Withdraws the answer. Pairs that it had settled are asked again |
| `GET /verdict?a=…&b=…` | reviewer | Gives the `verdict` that follows, or null, and the chain of answers as `because` |
| `GET /groups` | reviewer | Exports the ids of every group of two or more records as `groups`. Those that hold a record of a disputed answer are also `in_dispute` |
| `GET /disputes` | senior | Lists each disputed `answer`, a shortest chain of accepted answers `against` it, and their `records` |
| `POST /disputes/:id/reject` | senior | Rejects the disputed answer |
| `POST /disputes/:id/accept` | senior | Accepts it, and withdraws the up to 100 accepted answers in the optional list `withdraw`, all or nothing. An unknown id gets 404, and one that isn't accepted 409 `not_accepted`. If a chain would still be against it, that's 409 `contradicted`, with a shortest one as `against` |
| `GET /unsure` | senior | Lists the `pairs`, likely or not, that have an accepted "unsure" and aren't settled, by their ids. Each has `a`, `b` and those `answers`, oldest first. Settle one by an ordinary answer |

A list of answers, disputes or unsure pairs takes `limit`, and has a `next` to pass as `from` if
there's more. An error looks like `{"error":"already_answered","message":"…"}`. A write is safe to
retry with the same `Idempotency-Key` header.

A record is shown with its `catalog`, if it has one.

## Clean catalogs
Two records of one clean catalog are different without any answer, and so are their groups. A "same"
that would join them is disputed.

A chain may rest on a clean catalog in place of a "different". Then `because` or `against` has only
the "same" answers that lead to two of its records, and may be empty. Beside it is `clean_catalog`,
as in `{"name":"north","a":"n1","b":"n2"}`. The shortest chain is the one with the fewest answers.

## When the queue catches up
When `clean` changes or records move, verdicts, groups, disputes and the unsure list follow at once.
The queue and `pairs_open` catch up in the background, while `records_waiting` is above 0. It's the
same after an answer, withdrawal or ruling that settles or reopens more than 10,000 pairs. No
settled pair is handed out meanwhile, but `POST /next` may give 204 though some are open, so ask
again afterwards.

For a catalog of 50,000 records with half a million pairs, catching up took 9 s. It goes through
every likely pair of the service, and 1.5 million took 30 s. Turning `clean` on, or moving records
into a clean catalog, also looks through every group, and 50,000 of those took 0.7 s.

An answer that settles a million pairs took 0.05 s, and the queue then took 20 s. One that changes
few of its group's pairs reads them all, which took up to 2 s for each million. A request may use
30 s, so that works for a group with up to about 12 million pairs. slow/many_pairs.stet tries a
million, and takes five minutes:

    PROGRAM=$PWD/tmp/main PORT=8081 URL=http://127.0.0.1:8081 \
      stet run slow/many_pairs.stet -- $(mktemp -d)

## Likely pairs
Two records' similarity is the share of all their words that both have, ignoring case, accents and
punctuation. A whole run of words joined by single hyphens or apostrophes (`-`, `'` or `’`), with no
spaces, also counts as one more word, without those signs. So "A-B-1" has the words a, b, 1 and ab1,
and "WH-1000XM4 Sony" is paired with "Sony WH1000XM4". A space can still hide a match, as in
"WH 1000XM4".

Records with exactly the same words are one *wording*. After an upload, each new record is paired in
the background with its 10 most similar earlier records that reach 30%, and with the lowest id of
each of its 10 most similar earlier wordings that do. So copies of one product can't hide another.
Ties go to the lower id.

That's done twice: among the records of its own catalog, and among all the others. So other sizes
and colors from its own catalog can't crowd out its match. Here the records with no catalog count as
one catalog, and being clean makes no difference.

If fewer than 50 earlier records, counting all catalogs, have exactly a record's words, it's also
paired with all of those. Past that limit it only gets the pairs above, so if more than 50 identical
records are several products, some of their duplicates may never be asked about.

A move keeps the likely pairs. Each record that changes catalog is then searched for again, while
`records_waiting` is above 0. It's paired as an upload to its new catalog would be, with every other
record that has been paired counting as earlier, each in the catalog that it has now. So matches
that were crowded out come back. A move of 10,000 records of 20 words replied in 0.2 s, and the
search took 50 s more. With 500 words each, it was 2 s and two minutes. A moved record that gets a
new pair takes 0.1 s more if it's in a group of 20,000.

Each search starts with the record's own wording, goes on from its rarest word, and skips wordings
that can't be among the ten. It has two limits:
- It gives up, and tells nobody, after reading 200,000 words, which is 20,000 wordings of ten. So a
  match can be missed if that many other wordings have the record's rarer words.
- Text without spaces, such as Chinese, is one word. Such records are seldom paired unless they're
  equal.

On a four-core machine, 100,000 records of ten words were paired in five minutes and took 80 MB, and
an answer then took a millisecond. An answer's time grows with its group and that group's pairs, and
was up to 0.4 s in a group of 20,000 identical records. A page of disputes takes 0.1 s for each one
in such a group. An overruling that cut it into 101 took 1.5 s. One that split 99 other groups, each
answered as different from it, took almost 10 s.
A clean catalog's record that's paired with such a group takes 0.1 s more to pair.

Pairing is slower with many catalogs, since a wording is read once for each that has it. 20,000
records took 40 s as two catalogs, and 140 s as a hundred that all had the same 200 products.

## What's proved
These hold for any number of records and answers. A pair is *settled* if the accepted answers and
clean catalogs make it the same or different. The *queue* has the likely pairs that are still to be
asked about.

**No route or job can**
- put two records with an accepted "different" in one group.
- put two records of one clean catalog in one group, or make a catalog clean that has two in one.
- leave an unsettled likely pair out of the queue, or a settled one in it. The one exception is
  while the queue catches up, and then `records_waiting` isn't 0.
- remove a catalog, a record or a likely pair, change a record's text or a pair's similarity, or
  take a record back to having no catalog.
- remove or rewrite an answer, give one in another's name, or bring back one that was withdrawn or
  rejected. Nor can one withdraw an answer for anyone but its author or a senior.

**Of the functions that the routes call:**
- *Inference.* Two records are the same exactly when a chain of accepted "same" answers links them,
  and different exactly when an accepted "different" joins their two groups, or those hold two
  records of one clean catalog.
- *Handing out.* A reviewer never gets a pair that's settled, or on which they have an accepted or
  disputed answer, even while the queue catches up. Once it has caught up, they get a pair whenever
  a likely one needs their answer and nobody else holds it.
- *Catching up.* An answer, withdrawal or ruling only leaves the queue to catch up if more than
  10,000 likely pairs would otherwise be wrongly in it or out of it.
- *Holds.* A new hold is for 15 minutes, on a pair that nobody else holds. A reviewer who has a hold
  gets that pair again, if it still needs their answer.
- *Groups.* Each exported group has exactly the records that accepted answers link, at least two and
  in order. No linked record is left out, and none is listed twice, in one group or in two.
  `in_dispute` has exactly those groups that hold a record of a disputed answer, in the same order.
- *Disputes.* A new answer is disputed exactly when it contradicts the accepted ones and the clean
  catalogs. A senior's acceptance of it goes through exactly when the answers to withdraw are all
  accepted, and it doesn't contradict what's left.
- *Changing a catalog.* Only turning `clean` on is refused for a known catalog. The refusal names
  two of its records that are in one group, and changes nothing.
- *Moves.* A move puts all the listed records in the catalog and moves no others, or else changes
  nothing. It changes no text, answer or group. It's only refused if the catalog or an id is
  unknown, or if a clean catalog would have two records of one group. It makes the records that
  change catalog wait for a search, and no others. Indexing them again ends no wait, and a search
  ends only that of its own record.
- *Withdrawals and rulings.* Each changes the status of the answers that it names and who decided
  them, and nothing else in any answer. So the groups are then exactly those that the accepted
  answers still support. An overruling makes all of its changes, or none.
- *Unsure pairs.* A listed pair has an accepted "unsure" and isn't settled. If the first page isn't
  full, it has every such pair.
- *Chains.* A pair has a chain exactly when it's settled. Either accepted answers lead from one
  record to the other, or accepted "same" answers lead from them to two records of one clean
  catalog. The chain supports the pair's verdict, and no other has fewer answers.
- *What's against a dispute.* Its `against` and `clean_catalog` show such a chain, with the answers
  as they're stored. Both are empty exactly when nothing contradicts the disputed answer.

**Where the proofs stop**
- Nothing is proved about which pairs the search finds. A "likely pair" is one that it found and
  stored, so an empty queue doesn't mean that every duplicate has been asked about.
- The proofs assume that the store's tables and indexes work as documented. That a crash loses no
  confirmed answer, and leaves no move or overruling half done, is only tested.
- That each route passes the right values to its function, and replies with the result, is only
  tested.
- The proofs cover calls that return, so they don't rule out a panic, or a request that runs out of
  time or memory.
- That the groups are free of contradictions, and that the queue is right, are proved of an empty
  store and then of each change. Nothing checks data that was edited outside the service.

## What's checked at run time
A change is refused if anyone but an administrator adds or moves a record or adds or changes a
catalog, or anyone below a senior decides a dispute, or if it leaves the administrator who makes it
disabled or demoted. The proved rules against removing or rewriting catalogs, records, pairs and
answers are checked at every change too.

## What's only tested
- That the free pair which is offered is the most similar one, the order of ties and of the groups,
  and that an answer ends only its reviewer's hold on that pair. These are compared with a plain
  model of six records.
- That disabling a member ends their hold.
- Finding, scoring and storing likely pairs, and that every uploaded record gets its turn. The
  search is compared with a plain one on 2,000 records, on many copies, on five catalogs, and after
  moves. A moved record's new pairs are compared with an upload's.
- That `records_waiting` counts each moved record until its search, even after a crash.
- That the queue does catch up, even after a crash, and on 50,000 records.
- That an answer, withdrawal or ruling goes through however many pairs it settles or reopens. The
  most that's tested is a million.
- A move's counts, and which refusal it gets if several apply.
- That replies are as they were for those who use no catalog, by the tests from before catalogs.
- Which words a text has, and giving an earlier release's records today's words.
- The order and later pages of the unsure pairs, and the answers that are shown with each.
- Which refusal an overruling gets, and that its `against` is looked for among the answers that
  would remain.
- That the export needs no memory for answers that make no group.
- Who may call each route, and the lists' pages, including that every dispute is listed with its
  records.
- That an enabled administrator is left when several remove each other at the same time.
- Reviewers and seniors who act at the same time, and that confirmed answers survive disk faults.
