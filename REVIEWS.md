# Reviews

## 2027-01-07, at cc105fa

Two bugs, both seen on the built server with Postgres 15. Each example starts with wording 1, which
names `news` and took effect at 2026-01-01T00:00:00Z. Grants and messages are for `news` by email.

### Bug 1: correcting a letter makes a forbidden message permitted, and ends a later grant

**Input.** `ann` has a grant made 2026-02-01T10:00:00Z that expires in 2036. TODAY is today in UTC.

1. Her letter is entered on the day that it's dated, but by mistake for email alone.
   `POST /withdrawals {"customer": "ann", "made_on": TODAY, "utc_offset": "Z", "channel": "email"}`
2. She's sent a message, with `sent_at` "now". The audit has it under `forbidden`.
3. She agrees again, by a grant with `made_at` "now". She's `permitted`, and on the list.
4. An admin corrects the letter to cover every channel, and leaves its day as it was.
   `POST /corrections {"kind": "withdrawal", "ids": [1], "reason": "all channels",
   "replacement": {"customer": "ann", "made_on": TODAY, "utc_offset": "Z"}}`

**Right answer.** Nothing changes for email. The message is still `forbidden`, and she's still on the
list. Rule 13 in NOTES.md, which is the owner's, says that decisions and lists are "as if the mistaken
entries had been right from the start". Those are the answers that the program gives a second customer
whose letter is right at step 1. Rule 6 also says that a message that the customer hadn't allowed is
never called permitted, and staff had this letter on record before they sent it.

**What it did.** With no warning:
- The message moved to `permitted`, on the February grant. So did a decision for that moment.
- Her decision for now became `withdrawn`, naming the grant from step 3, and she left the list.

It's the same if the correction comes after the letter's day is over, or changes only `evidence`.
The owner also asked that a replacement be "an ordinary new entry", so the two requests conflict here.

### Bug 2: past 150,000 entries for one customer, an audit takes minutes

This one is minor, since it takes something like a faulty client to make such a history.

**Input.** `bot` has 150,001 grants (all but one loaded by SQL), and is named 100 times in one report
of messages. `POST /audits {"campaign": "bot"}`, and follow `next`.

**Right answer.** The 100 findings in a few seconds. README.md allows a history of 200,000, and with
one grant fewer the same audit takes 3.9 s, in 8 pages.

**What it did.** It took 132 s, in 100 pages of one message each. The findings were right. With
200,000 grants and 1,000 messages, the first three pages each had one message and took over 2 s.

### For the owner to decide

Each of these follows README.md or NOTES.md, and was seen.

- **An early agreement outlives a substantial change.** A wording that isn't substantial is entered
  for June, and `ivy` agrees to it in January. Then a substantial one is entered for March. In July
  she's `permitted` on January's grant, though rule 4 says "until they agree afresh". Should a grant
  count if it was made before anyone had seen the change?
- **A message from before the upgrade can be held against staff by a late letter.** The old build
  called `hal` `wording_changed` for `news`, after a change for `offers`. After the upgrade his `news`
  message is `permitted`. Once a late withdrawal is entered, it's `forbidden`, where the new rule alone
  would give `forbidden_in_hindsight`. This belongs with the open question in NOTES.md.
- **An old build that's left running isn't stopped.** After the upgrade it gave an empty list, and the
  new build gave two recipients for the same `at` and `known_at`.
- **A clerk can clear a `forbidden` message.** Replacing the grant with one dated just after the
  withdrawal made it `permitted`, with no `evidence`. Yet only an admin may correct the withdrawal.
- **One very long history blocks an audit.** With 400,000 grants for a customer, their decision and the
  pages that start with them got 500 (260,000 still worked). A list gets past them by `after`, but
  README.md gives no way to audit the rest of their report.
- **Already settled, and as described:** a message at 22:00 on a late letter's day is `permitted`; a
  token that a revoked admin took still works; and after the clock has been a year ahead, today's
  letter doesn't beat a grant made "now".

### Tried, with no bug found

- Ids such as `NULL`, `{a,b}` and `\N`; NULs; repeated and misspelled fields; bad cursors; times in the
  years 0 and 9999, a leap second and the furthest offsets; pages of 1, 3 and 1,000; and `truncate`.
- Every role, a stranger and a bad token on 11 routes, and repeated and reused idempotency keys.
- Two servers with 8 writers and 2 readers, one killed four times. All 5,862 answered grants,
  withdrawals and replacements were saved once, and all 1,198 lists and audit pages repeated exactly.
- An upgrade from the real previous build. Its list and audit repeated, and it couldn't start again.
- 1.5 million grants, 2 million messages and 200,000 strikes. A list of 500,000 customers took 18 s,
  and an audit of as many messages 24 s. Also 100 callers at once, and 2,000 wordings.

## 2027-01-07, a second review, at 622b1e1

One more bug, seen on the built server with Postgres 15 and autovacuum on. The code hasn't changed
since the review above, so its two bugs are still open. I didn't try them again.

### Bug 3: after some messages are struck out, another campaign's audit takes minutes or gets 500

**Input.** Start with wording 1, as above. All the entries go in through the API.

1. Enter a grant for each of `c0` to `c24999`. Strike them all out as a bad import, in 25 corrections.
2. Report 6,000 campaigns of 500 messages each. Let autovacuum catch up, and run `analyze message`.
   Run no `analyze` after this.
3. Report the campaign `winter`, to `c0` to `c249999`, in 250 reports with `sent_at` "now".
4. `POST /audits {"campaign": "winter"}`, and follow `next`. Its 250 pages take 6 s.
5. Strike out messages 1 to 2,000 as reported twice, in two corrections. None of them is in `winter`.
6. Do step 4 again.

**Right answer.** The same findings in about the same 6 s, since nothing about `winter` has changed.
Nobody has more than one grant, so README.md's limits on long histories don't apply.

**What it did.** The first page got 500 after 30 s, with "it may have been done, so check before you
try again". Over a minute later, that page took 29.9 s, and the whole audit 132 s. With only the first
1,000 messages struck out, the first page took 13.5 s.

On a larger ledger, the first page got 500 again after a restart. That had 6 million earlier messages
(loaded by SQL), 200,000 struck-out grants, 15,000 struck-out messages, and 500,000 in `winter`, whose
audit had taken 20 s before the messages were struck out. Audits by date slowed too, from 0.04 s a
page to 0.9 s.

It doesn't pass while the tables stay as they are. To get by, run `analyze strike`, which brought the
first ledger's audit back to 5 s. With `"limit": 100`, the first page was quick too.

### For the owner to decide

Each of these was seen.

- **A withdrawal that has to wait counts as known before anyone can see it.** With writes held up for
  3 s by a lock in SQL, its `recorded_at` was 2.5 s before its reply. A message sent in between was
  `forbidden`, and not `forbidden_in_hindsight`, though `GET /withdrawals` still showed none after it
  was sent. The request had reached the service by then. Does that count as known, under rule 6?
- **One frozen copy holds up the others.** While a copy with six writes under way was paused, a
  withdrawal on another copy took 9 to 18 s, and its `/healthz` then gave 200.
- **An audit of a misspelled campaign looks clean.** `x` had a forbidden message. An audit of `X` got
  200 and four empty groups. A withdrawal's misspelled purpose is refused. Should this be too?
- **Imported messages are held against staff.** As NOTES.md says, one from before the service had any
  records is never `forbidden_in_hindsight`. So an old message that followed a withdrawal is
  `forbidden`, with `no_grant` as what staff knew, however late the letter really reached them.

### Tried, with no bug found

- A separate model in Python, against the real server, on 12 random ledgers of 220 requests each, with
  three purposes, ties, letters and every kind of correction. All 2,160 decisions, 720 lists and 180
  audits agreed, for a `known_at` at an entry or a microsecond before it. So did each `grants_covered`.
- Other spellings of times and days, nanoseconds, odd JSON numbers, misspelled fields in a replacement,
  `+` and `&` in ids, another route's cursor, and paging through the years 0, 1582 and 1969.
- One idempotency key sent 12 times at once to two servers, 80 times over. Each was saved once.
- Cutting the database's connections 20 times during writes. All 2,262 withdrawals were saved once, and
  387 lists repeated exactly, also after `pg_dump` and `pg_restore`.
- An upgrade straight from the build before corrections, with two copies starting at once. The database
  defaulted to Indian time, day-first dates and serializable transactions.
- A snapshot held open for two minutes, as by a backup. Decisions fell from 960 a second to about 250,
  and none failed.
- Lists just after 180,000 grants for a new purpose, and after 4,000 withdrawals were struck out.
- 32 lists at once, of 149,000 grants each. They took 6 s and under 1 GB. Also 500 substantial wordings
  with long histories.
