# Duplicate Record Review

After two product catalogs are combined, many entries describe the same thing. This HTTP service
helps a team to find them. An administrator uploads the records, and the service finds the likely
pairs by the words that they share. Reviewers say whether each pair is the same, and the service
exports the groups of duplicates.

It skips every question whose answer follows from earlier ones. If A is the same as B, and B as C,
nobody is asked about A and C. If C also differs from D, nobody is asked about A and D. Nor is
anyone asked about two records of a *clean* catalog, which is one that lists no product twice. An
answer that contradicts the others goes to a senior reviewer.

## A review from upload to export
Run these commands in one Bash shell, from the project's folder. They need `stet` and `curl`.

**1. Start the service.** It listens on 127.0.0.1:8080 and keeps its data in data/, unless you set
`HOST`, `PORT` or `DATA`. The first start adds the administrator that you name.

    stet build
    start() {
      ADMIN_NAME=root ADMIN_PASSWORD='a long password' tmp/main >> review.log 2>&1 &
      server=$!
      curl -s --retry 30 --retry-delay 1 --retry-connrefused 127.0.0.1:8080/healthz
    }
    start

**2. Log in, and add a reviewer.** Every request after a login carries the member's token.

    field() { sed "s/.*\"$1\":\"\([^\"]*\)\".*/\1/"; }
    log_in() { curl -s 127.0.0.1:8080/login --json "$1" | field token; }
    api() {
      curl -s -w '\n' -H "Authorization: Bearer $1" "127.0.0.1:8080$2" "${@:3}"
    }

    root=$(log_in '{"name":"root","password":"a long password"}')
    api $root /members --json '{"name":"ann","password":"another password","role":"reviewer"}'
    ann=$(log_in '{"name":"ann","password":"another password"}')

**3. Upload the records.** Say which catalog each upload is from, if you know. The service pairs the
records in the background, and has finished when `records_waiting` is 0.

    api $root /catalogs --json '{"name":"north","clean":true}'
    api $root /catalogs --json '{"name":"south","clean":true}'
    api $root /records --json '{"catalog":"north","records":[
      {"id":"n1","text":"Acme kettle red"},{"id":"n2","text":"Acme kettle blue"}]}'
    api $root /records --json '{"catalog":"south","records":[
      {"id":"s1","text":"Red kettle (Acme)"},{"id":"s2","text":"Blue kettle, Acme, 2L"}]}'
    until api $root /progress | grep '"records_waiting":0'; do sleep 1; done

The four records make six pairs. Only four of those are open, since both catalogs are clean.

**4. Answer the questions.** The most similar pair comes first. Here two answers settle all four.

    api $ann /next -X POST          # This hands out n1 and s1.
    api $ann /answers --json '{"a":"n1","b":"s1","verdict":"same"}'
    api $ann '/verdict?a=n2&b=s1'   # They differ, since s1 is n1, and north has both n1 and n2.
    api $ann /next -X POST          # This hands out n2 and s2.
    api $ann /answers --json '{"a":"n2","b":"s2","verdict":"same"}'
    api $ann /next -X POST          # The reply is empty, since no pair is left.

**5. Decide the disputes.** The next answer contradicts Ann's first, so it's disputed and counts for
nothing. A senior reviewer or an administrator then accepts or rejects it.

    id=$(api $ann /answers --json '{"a":"n2","b":"s1","verdict":"same"}' | field id)
    api $root /disputes             # This shows the answer, and what's against it.
    api $root /disputes/$id/reject -X POST

**6. Export the groups.**

    api $root /groups               # {"groups":[["n1","s1"],["n2","s2"]],"in_dispute":[]}

### Correcting a catalog
You can move records that were uploaded with no catalog, or with the wrong one. They keep their
answers, and are searched for again.

    api $root /records --json '{"records":[{"id":"n3","text":"Acme kettle green"}]}'
    api $root /catalogs/north/records --json '{"ids":["n3"]}'   # {"moved":1,"unchanged":0}

A move is refused if a clean catalog would have two records of one group. You can then withdraw an
answer that joins the two, move one of them elsewhere, or say that the catalog isn't clean.

    api $root /catalogs/north/records --json '{"ids":["s1"]}'   # This gets 409 not_clean.
    api $root /catalogs/north -X PATCH --json '{"clean":false}'

## Looking after the service
### Backing up and restoring
Stop the service, wait until it has ended, and copy its whole data folder. These commands go on from
the example above.

    backup=~/review-backup-$(date +%F-%H%M%S)
    kill $server; wait $server
    cp -a data "$backup" && echo 'The backup is complete.'
    start

Don't copy the folder while the service runs, and don't keep a copy that didn't finish. The service
takes a cut-short copy for a crash, so it starts without its last answers and doesn't tell you.

To restore a backup, stop the service and put a copy of the backup in place of the data folder. That
takes everything back to the time of the backup, including members and their passwords.

    kill $server; wait $server
    mv data "$backup-replaced"
    cp -a "$backup" data
    start
    api $root /groups

When you've finished with the example, stop the service.

    kill $server

### Upgrading
Take a backup before you start a new release. It opens any earlier release's data, but it may work
out the records' words again, and the earlier release then can't open the data.

### Checking that it's up
`GET /healthz` needs no token, and gets 200 while the service is running. It doesn't tell you
whether memory is full.

### When memory is full
The service keeps all of its data in memory, and an upload can be accepted that there's no room to
pair. When memory is full, pairing stops and reviewers get 507. Records can't be removed, so restart
the service with more memory, as in `STET_MEMORY=4G`. Pairing then goes on where it stopped.

### Getting back in
If no administrator can log in, restart the service with an `ADMIN_NAME` that has never been
used, and an `ADMIN_PASSWORD`. That adds an administrator, who can set the others' passwords, or
enable or disable them. Restarting with a name that's been used changes nothing.

## Routes
The roles are `reviewer`, `senior` and `admin`, and each may do all that the ones before it may.

| Route | Who | What it does |
|-|-|-|
| `GET /healthz` | anyone | It gets 200 while the service is running. |
| `POST /login` | anyone | It takes `name` and `password`, and returns a bearer `token`. |
| `POST /logout` | reviewer | It ends the session. |
| `POST /password` | reviewer | It replaces your `old_password` with `password`. |
| `POST /members` | admin | It adds a member from `name`, `password` and `role`. |
| `GET /members` | admin | It lists the members. |
| `PATCH /members/:id` | admin | It sets `role` or `disabled` of any other member. Your own id gets 403. Disabling a member frees the pair that they hold. |
| `POST /members/:id/password` | admin | It sets another member's `password` and ends their sessions. A disabled member stays disabled. |
| `POST /catalogs` | admin | It adds a catalog from `name` (1 to 40 of a-z, 0-9 and "-") and `clean`. A used name gets 409 `name_taken`. |
| `GET /catalogs` | reviewer | It lists the `catalogs` by `name`, with `clean` and a count of `records`. |
| `PATCH /catalogs/:name` | admin | It sets `clean`. Turning that on gets 409 `not_clean` if a group holds two of the catalog's records, which it names as `a` and `b`. |
| `POST /catalogs/:name/records` | admin | It moves all or none of up to 10,000 records, by their `ids`, into the catalog. It counts them as `moved`, or as `unchanged` if they're there already or repeated. An unknown catalog gets 404 `no_catalog`, and an unknown id 404 `no_record`. If the catalog is clean and a group would hold two of its records, that's 409 `not_clean`, with those as `a` and `b`. |
| `POST /records` | admin | It adds all or none of up to 10,000 `records` (16 MiB), each with an `id` of up to 100 bytes and a `text` of up to 1,000. They're from the optional `catalog`, and an unknown one gets 404 `no_catalog`. Repeating a record is harmless, but its id with another text or catalog gets 409 `id_taken`. |
| `GET /progress` | reviewer | It counts `records`, `pairs`, `pairs_open` and `disputes`. `records_waiting` counts the records that are still to be paired, searched for after a move or checked again. |
| `POST /next` | reviewer | It hands out the most similar open pair, which is then kept from the others for 15 minutes. It gets 204 if there's none for you now. |
| `POST /answers` | reviewer | It takes `a`, `b` and a `verdict` of `same`, `different` or `unsure`, about any two records. The reply's `status` is `accepted`, or `disputed` if it contradicts accepted answers or a clean catalog. |
| `GET /answers` | reviewer | It lists your answers, or those of `?reviewer=ID`, newest first. |
| `DELETE /answers/:id` | its author, or a senior | It withdraws the answer. Pairs that it had settled are asked again. |
| `GET /verdict?a=…&b=…` | reviewer | It gives the `verdict` that follows, or null, and the chain of answers as `because`. |
| `GET /groups` | reviewer | It exports the ids of every group of two or more records as `groups`. Those that hold a record of a disputed answer are also `in_dispute`. |
| `GET /disputes` | senior | It lists each disputed `answer`, a shortest chain of accepted answers `against` it, and their `records`. |
| `POST /disputes/:id/reject` | senior | It rejects the disputed answer. |
| `POST /disputes/:id/accept` | senior | It accepts the disputed answer, and withdraws up to 100 accepted ones in the optional list `withdraw`. This *overruling* is all or nothing. An unknown id gets 404, and one that isn't accepted 409 `not_accepted`. If a chain would still be against the answer, that's 409 `contradicted`, with a shortest one as `against`. |
| `GET /unsure` | senior | It lists the `pairs`, likely or not, that have an accepted "unsure" and aren't settled, by their ids. Each has `a`, `b` and those `answers`, oldest first. You settle one by an ordinary answer. |

A list of answers, disputes or unsure pairs takes `limit`, and has a `next` to pass as `from` if
there's more. A record is shown with its `catalog`, if it has one. An error looks like
`{"error":"already_answered","message":"…"}`. A write is safe to retry with the same
`Idempotency-Key` header.

## How it decides what to ask
### Likely pairs
Two records' similarity is the share of all their words that both have, ignoring case, accents and
punctuation. A whole run of words joined by single hyphens or apostrophes (`-`, `'` or `’`), with no
spaces, also counts as one more word, without those signs. So "A-B-1" has the words a, b, 1 and ab1,
and "WH-1000XM4 Sony" is paired with "Sony WH1000XM4".

Records with exactly the same words are one *wording*. Each new record is paired with its 10 most
similar earlier records that reach 30%, and with the lowest id of each of its 10 most similar
earlier wordings that do. So copies of one product can't hide another. Ties go to the lower id.

That's done twice: among the records of its own catalog, and among all the others. So other sizes
and colors from its own catalog can't crowd out its match. Here the records with no catalog count as
one catalog, and being clean makes no difference. If fewer than 50 earlier records, counting all
catalogs, have exactly a record's words, it's also paired with all of those.

An earlier record is one that has been paired already, even if it's from the same upload. An
upload's records are paired in no promised order, so the pairs can differ a little between runs. The
same 10,000 records gave 96,905 pairs on one run, and 96,951 on another.

A move keeps the likely pairs, and each record that changes catalog is then searched for again. It's
paired as an upload to its new catalog would be, with every other record that has been paired
counting as earlier, each in the catalog that it has now. So matches that were crowded out come
back.

The search can miss a duplicate, and it doesn't tell you when it has:
- A space can hide a match, as in "WH 1000XM4" and "WH1000XM4". Text without spaces, such as
  Chinese, is one word, so such records are seldom paired unless they're equal.
- If more than 50 identical records are several products, some of their duplicates may never be
  asked about.
- A search starts with the record's own wording, goes on from its rarest word, and gives up after
  reading 200,000 words. That's 20,000 wordings of ten words, or 2,000 of a hundred. So a match can
  be missed if that many other wordings have the record's rarer words.

### Clean catalogs
Two records of one clean catalog are different without any answer, and so are their groups. A "same"
that would join them is disputed.

A chain may rest on a clean catalog in place of a "different". Then `because` or `against` has only
the "same" answers that lead to two of its records, and may be empty. Beside it is `clean_catalog`,
as in `{"name":"north","a":"n1","b":"n2"}`. The shortest chain is the one with the fewest answers.

### When the queue catches up
A pair is *settled* if the accepted answers and clean catalogs make it the same or different. The
*queue* has the likely pairs that are still to be asked about.

When `clean` changes or records move, verdicts, groups, disputes and the unsure list follow at once.
The queue and `pairs_open` catch up in the background, while `records_waiting` is above 0. It's the
same after an answer, withdrawal or ruling that settles or reopens more than 10,000 pairs. No
settled pair is handed out meanwhile, but `POST /next` may give 204 though some are open, so ask
again afterwards.

## Size and speed
**A group can have up to about 12 million likely pairs.** An answer, withdrawal or ruling that
changes few of its group's pairs has to read them all, which takes up to 2 s for each million. A
request may use 30 s, so in a larger group it can run out of time.

These times were measured on a four-core machine. Long texts pair slowly, and so do many catalogs
that have the same products.

| Work | Time |
|-|-|
| Pairing 100,000 records of ten words, which then take 80 MB | 5 minutes |
| Pairing two catalogs of 5,000 records, with 960 bytes each | 4 minutes |
| Pairing 20,000 short records as two catalogs | 40 s |
| Pairing them as a hundred catalogs of the same 200 products | 140 s |
| Searching again after a move of 10,000 records of 20 words | 50 s |
| The same with 500 words each | 2 minutes |
| Catching up, which goes through all of the service's pairs | 20 s for each million |
| An ordinary answer | 1 ms |
| An answer in a group of 20,000 records | up to 0.4 s |
| An overruling in or beside such a group | up to 10 s |
| A first start that works out the words of 10,000 records again, with 500 each | 30 s |

## What's proved, and what's only tested
### Proved
These hold for any number of records and answers.

**Of every route and job:**
- No group gets two records with an accepted "different".
- No group gets two records of one clean catalog, and no catalog becomes clean that has two in one.
- No unsettled likely pair is left out of the queue, and no settled one in it. The one exception is
  while the queue catches up, and then `records_waiting` isn't 0.
- No catalog, record or likely pair is removed. A record's text and a pair's similarity never
  change, and a record never goes back to having no catalog.
- No answer is removed, rewritten, given in another's name, or brought back once it's withdrawn or
  rejected. Only its author or a senior withdraws one.

**Of the functions that the routes call:**
- *Inference.* Two records are the same exactly when a chain of accepted "same" answers links them,
  and different exactly when an accepted "different" joins their two groups, or those hold two
  records of one clean catalog.
- *Handing out.* A reviewer never gets a pair that's settled, or on which they have an accepted or
  disputed answer, even while the queue catches up. Once it has caught up, they get a pair whenever
  a likely one needs their answer and nobody else holds it.
- *Catching up.* An answer, withdrawal or ruling only leaves the queue to catch up if more than
  10,000 likely pairs would otherwise be wrongly in it or out of it.
- *Holds.* A new hold is for 15 minutes, on a pair that nobody else holds. A reviewer who has a hold
  gets that pair again, if it still needs their answer.
- *Groups.* Each exported group has exactly the records that accepted answers link, at least two and
  in order. No linked record is left out, and none is listed twice, in one group or in two.
  `in_dispute` has exactly those groups that hold a record of a disputed answer, in the same order.
- *Disputes.* A new answer is disputed exactly when it contradicts the accepted ones and the clean
  catalogs. A senior's acceptance of it goes through exactly when the answers to withdraw are all
  accepted, and it doesn't contradict what's left.
- *Changing a catalog.* Only turning `clean` on is refused for a known catalog. The refusal names
  two of its records that are in one group, and changes nothing.
- *Moves.* A move puts all the listed records in the catalog and moves no others, or else changes
  nothing. It changes no text, answer or group. It's only refused if the catalog or an id is
  unknown, or if a clean catalog would have two records of one group. It makes the records that
  change catalog wait for a search, and no others. Indexing them again ends no wait, and a search
  ends only that of its own record.
- *Withdrawals and rulings.* Each changes the status of the answers that it names and who decided
  them, and nothing else in any answer. So the groups are then exactly those that the accepted
  answers still support. An overruling makes all of its changes, or none.
- *Unsure pairs.* A listed pair has an accepted "unsure" and isn't settled. If the first page isn't
  full, it has every such pair.
- *Chains.* A pair has a chain exactly when it's settled. Either accepted answers lead from one
  record to the other, or accepted "same" answers lead from them to two records of one clean
  catalog. The chain supports the pair's verdict, and no other has fewer answers.
- *What's against a dispute.* Its `against` and `clean_catalog` show such a chain, with the answers
  as they're stored. Both are empty exactly when nothing contradicts the disputed answer.

### Where the proofs stop
- Nothing is proved about which pairs the search finds. A "likely pair" is one that it found and
  stored, so an empty queue doesn't mean that every duplicate has been asked about.
- The proofs assume that the store's tables and indexes work as documented. That a crash loses no
  confirmed answer, and leaves no move or overruling half done, is only tested.
- That each route passes the right values to its function, and replies with the result, is only
  tested.
- The proofs cover calls that return, so they don't rule out a panic, or a request that runs out of
  time or memory.
- That the groups are free of contradictions, and that the queue is right, are proved of an empty
  store and then of each change. Nothing checks data that was edited outside the service.

### Checked at run time
A change is refused if anyone but an administrator adds or moves a record or adds or changes a
catalog, or anyone below a senior decides a dispute, or if it leaves the administrator who makes it
disabled or demoted. The proved rules against removing or rewriting catalogs, records, pairs and
answers are checked at every change too.

### Only tested
- The free pair that's offered is the most similar one, ties and groups come in order, and an answer
  ends only its reviewer's hold on that pair. These are compared with a plain model of six records.
- Disabling a member ends their hold, and a start ends one that an earlier release left them.
- A text has the right words, and an earlier release's records get today's.
- The likely pairs are found, scored and stored, and every uploaded record gets its turn. The search
  is compared with a plain one on 2,000 records, on many copies, on five catalogs, and after moves.
  A moved record's new pairs are compared with an upload's.
- `records_waiting` counts each moved record until its search, even after a crash.
- The queue does catch up, even after a crash, and on 50,000 records.
- An answer, withdrawal or ruling goes through however many pairs it settles or reopens. The most
  that's tested is a million.
- A move's counts are right, and a move or an overruling gets the right refusal if several apply.
  An overruling's `against` is looked for among the answers that would remain.
- The unsure pairs come in order, on later pages too, and each is shown with its answers.
- The export needs no memory for answers that make no group.
- Each route refuses the roles below its own. The lists' pages are right, and every dispute is
  listed with its records.
- An enabled administrator is left when several remove each other at the same time.
- Reviewers and seniors can act at the same time, and confirmed answers survive disk faults.

Backing up, restoring and running out of memory were only tried by hand.

## Working on it
AGENTS.md says where things are, and NOTES.md has the rules that this page doesn't give. Run these
before you commit:

    stet prove --thorough
    stet test --thorough --scripts

The test of a million pairs takes five minutes, so it's run separately, after `stet build`:

    PROGRAM=$PWD/tmp/main PORT=8081 URL=http://127.0.0.1:8081 \
      stet run slow/many_pairs.stet -- $(mktemp -d)
