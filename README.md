# Permission to Contact

This is an HTTP service that tells a marketing team which customers it may contact, and lets an
auditor check afterward whether each message was allowed. It keeps its records in Postgres, and it
sends no messages itself.

Staff enter the consent wording that customers are shown, each customer's grants and withdrawals of
permission, and the messages that went out. News often comes late, as when a letter is entered weeks
after it was written. So the service keeps what was true apart from what staff knew.

Every entry has the time that it happened and the time that it was recorded, and is never changed.
Every question has two times as well: `at` is the moment of the contact, and `known_at` is the moment
whose knowledge to use. A mistake is put right by a correction, which is one more entry, so the record
still shows what staff believed before.

## Try it

You need Stet, curl, and Postgres 14 or later. This serves http://127.0.0.1:8080, on a new and empty
database:

```sh
ADMIN_TOKEN=only-for-this-example DATA=$(mktemp -d) stet run
```

Once it prints `ready`, run the rest in another shell. The comments show the parts of each answer
that matter.

```sh
post() {
  curl -s "127.0.0.1:8080$1" -H "Authorization: Bearer only-for-this-example" --json "$2"; echo
}

# Publish the wording, and enter Ann's agreement to it. Each gets the id 1.
post /wordings '{"text": "May we send you news?", "purposes": ["news"],
  "is_substantial": false, "effective_at": "2026-01-01T00:00:00Z"}'
post /grants '{"customer": "ann", "purpose": "news", "channel": "email", "wording_id": 1,
  "made_at": "2026-02-01T10:00:00Z", "expires_at": "2036-02-01T00:00:00Z"}'

# Ask who may be sent news by email, and then report the message that was sent.
post /recipient-lists '{"purpose": "news", "channel": "email", "at": "now"}'
#   "recipients":[{"customer":"ann","grant_id":1}]
post /messages '{"campaign": "winter", "purpose": "news", "channel": "email",
  "sent_at": "now", "customers": ["ann"]}'

# Then a letter turns up, in which she had withdrawn before the message went out.
post /withdrawals '{"customer": "ann", "made_on": "2026-12-01", "utc_offset": "+01:00",
  "evidence": "letter 17"}'
#   "grants_covered":1

# The audit finds that the message wasn't allowed, but that staff couldn't have known.
post /audits '{"campaign": "winter"}'
#   "permitted":[],"forbidden":[],"forbidden_in_hindsight":[{"message":{"id":1,…},
#     "as_known_when_sent":{"outcome":"permitted","grant_id":1},
#     "in_hindsight":{"outcome":"withdrawn","grant_id":1,"withdrawal_id":1}}]

# The letter was really from Anne. Once that's corrected, the message is permitted.
post /corrections '{"kind": "withdrawal", "ids": [1], "reason": "letter 17 was misread",
  "replacement": {"customer": "anne", "made_on": "2026-12-01", "utc_offset": "+01:00"}}'
post /audits '{"campaign": "winter"}'
#   "permitted":[{"message":{"id":1,…},…}],"forbidden":[],"forbidden_in_hindsight":[]
```

The sections below describe the [routes](#routes), [how to operate the service](#operating-it), and
[what's proved and what's only tested](#whats-proved-and-whats-only-tested). NOTES.md has the rules
that must always hold, and the smaller ones that aren't given here.

## Routes

Each request has a bearer token, and each body is JSON. A `?` marks an optional field. An admin may
use every route.

| Route | Role | Fields |
|-|-|-|
| `POST /wordings` | admin | `text`, `purposes`, `is_substantial`, `effective_at` |
| `POST /grants` | clerk | `customer`, `purpose`, `channel`, `wording_id`, `made_at`, `expires_at`, `evidence?` |
| `POST /withdrawals` | clerk | `customer`, `purpose?`, `channel?`, `evidence?`, and either `made_at` or `made_on` with `utc_offset`. With no purpose or no channel, it's for all of them |
| `POST /messages` | marketer | `campaign`, `purpose`, `channel`, `sent_at`, `customers` (up to 1,000) |
| `POST /corrections` | clerk for grants, otherwise admin | `kind`, `ids` (up to 1,000), `reason` (up to 2,000 characters), `replacement?`, and for a wording `is_substantial` |
| `POST /decisions` | any | `customer`, `purpose`, `channel`, `at?`, `known_at?` |
| `POST /recipient-lists` | any | `purpose`, `channel`, `at`, `known_at?`, `limit?` |
| `POST /audits` | auditor | `campaign?`, `customer?`, `sent_from?`, `sent_before?`, `known_at?`, `limit?` |
| `GET /wordings`, `/grants?customer=`, `/withdrawals?customer=`, `/corrections` | any | `limit?`, and `after?`, which is the last page's `next` |
| `GET /wordings/:id`, `/grants/:id`, `/withdrawals/:id`, `/corrections/:id` | any | |
| `POST /accounts`, `GET /accounts` | admin | To add one: `name`, `role` |
| `POST /accounts/:id/token`, `DELETE /accounts/:id/token` | admin | Replaces or revokes the account's token |
| `GET /healthz` | no token | |

### Requests

- **Channels** are `email`, `sms`, `phone`, `post` and `push`.
- **Times** are RFC 3339, with an offset, and fall in the years 0 to 9999 in UTC. `made_at`,
  `sent_at`, `effective_at`, `at` and `known_at` may be `"now"`, which is the default where they're
  optional.
- **A letter** has a day and no time, so a withdrawal may have `"made_on": "2026-12-01"` and a
  `utc_offset` such as `Z` or `+01:00`. Its `made_at` is then that day's last microsecond, or its
  `recorded_at` if the day isn't over. So it beats the day's grants up to then. The hour of a letter
  can't be known, so a message sent earlier on that day isn't forbidden by it. A day that hasn't
  begun gets 422. No other route takes a day.
- **To retry a write safely,** send the same `Idempotency-Key` header, within a day.

### Answers

- **A withdrawal's reply** has `grants_covered`, and 0 may mean a misspelled customer. It counts the
  grants already entered for exactly that customer, within its purpose and channel, and made at or
  before its `made_at`. Those that had expired or been withdrawn count too, but not those that are
  struck out.
- **A decision's** `outcome` is `permitted`, `no_grant`, `withdrawn`, `expired`, `wording_changed` or
  `not_in_wording` (the agreed wording hasn't taken effect). Its `grant_id`, and its `withdrawal_id`
  or `new_wording_id`, lead to the evidence.
- **An audit** puts each message under `permitted`, `forbidden`, `forbidden_in_hindsight` or
  `struck_out`, with two decisions: `as_known_when_sent` and `in_hindsight`.
- **A message from before the service had records** is never `forbidden_in_hindsight`, since we can't
  know what staff knew then. If it wasn't permitted, it's `forbidden`, with `no_grant` as its
  `as_known_when_sent`.
- **A misspelled campaign** gets 422 `unknown_campaign`, after any other refusal. That's an audit
  whose exact `campaign` no message had by its `known_at`, counting those that are struck out. If the
  campaign is known and the other filters match nothing, the groups are just empty.
- **To get an answer again,** send the `at` and `known_at` that came with it.
- **Lists and audits come in pages.** While a reply has a `next`, post that to the same route. A
  list's page considers up to 1,000 customers, so it can be short or empty and still have a `next`.
- **Errors** are `{"error": …}`. Malformed input gets 400, and an impossible fact or question gets 422
  with a `code`.

### Substantial changes

A substantial wording ends the grants on older wording only for the purposes that it names. A grant
for another purpose goes on counting. **To end every grant, name every purpose in the wording,**
including any that only earlier wordings name. A refusal's `new_wording_id` is the latest substantial
wording in effect that names the purpose.

### Corrections

A correction counts for every `known_at` from its `recorded_at` on, whatever `at` is asked about. Its
`kind` says what its `ids` are.

| `kind` | What it does |
|-|-|
| `grant`, `withdrawal` | Strikes them out, as never having happened. They still read back, with a `correction_id` |
| `message` | Strikes them out, as never sent. An audit gives their ids, and then has them under `struck_out`, with a `correction_id` in each `message` |
| `wording` | Sets one wording's `is_substantial`, as if it had always been so. It reads back with that value, and its latest `correction_id` |

- **Striking out can't be undone,** but the fact can be entered again. A wording can be corrected again.
- **A `replacement`** may come with a single grant or withdrawal, and is a body for that kind's own
  route. It's recorded at the same moment as the correction. The reply's `replacement` is what that
  route would answer, and the correction reads back with a `replacement_id`.
- **A corrected letter keeps its moment.** A replacement with `made_on` has as its `made_at` the
  earliest `recorded_at` within that day, at its offset: its own, that of the withdrawal that it
  replaces, or that of any replaced before that one in turn. If there's none, it has the day's last
  microsecond.
- **A refused correction saves nothing.** A malformed one gets 400. After that come 422
  `unknown_entry`, then 409 `already_corrected`, and then the replacement's own refusal.

## Operating it

`stet release` builds out/main. It needs DATABASE_URL, and an ADMIN_TOKEN of at least 16 bytes that
nobody could guess, such as one from `openssl rand -hex 16`. That token is the first admin's, who adds
the other accounts. HOST and PORT say where the service listens, and HOSTS lists the names that it
answers to. Any number of copies can share a database.

### What can't be undone

- **Nothing is ever erased,** not even an entry that's struck out. So keep personal details out of
  customer ids, evidence and reasons. Use an account number or a form's number, and keep names and
  addresses in a system that can erase them.
- **Tokens outlast the admin who issued them.** An admin can take any other stored account's token,
  and the database doesn't record who did. So when an admin leaves, or their token leaks, replace
  every account's token.
- **A database clock that's set far ahead isn't undone.** One request takes the service's "now" there
  for good. Until real time catches up, grants expire early, and a grant made "now" outlives a later
  withdrawal that has its real date.

### Upgrading

**Stop every copy of an older build before you start a newer one.** The new one migrates the database
as it starts. Two changes affect the answers about older entries.

**Substantial changes.** Builds from before the migration `narrow_substantial_wordings` took a
substantial wording to end the grants for every purpose. "The upgrade" below is the moment that this
migration ran on their database, and no later build moves it. It counts as a correction does. From
then on, the wordings already entered end only their own purposes' grants, whatever `at` is asked
about. A `known_at` before it gets the answer that it always did, and so does `as_known_when_sent` for
a message that was sent before it. If such a build is left running, it gives lists that can't be
repeated. It can't be started again afterward.

**Corrected letters.** Builds from before the migration `index_correction_by_replacement` dated a
replacement letter as if it were a new one. One that they saved keeps its date, so replace it again to
put that right.

### Long histories

- **Long histories make shorter pages.** A list's page stops before its `limit` only if it would need
  over 150,000 grants and withdrawals. An audit's stops only if it would need over a million, or would
  go through over 2 million, counting a customer's history once for each of their messages, or comes
  to a history beyond the limit below.
- **One customer's history** for a purpose and channel can have 200,000 grants and withdrawals,
  counting those that are struck out. More are still accepted, but from about 250,000 that customer's
  decision can get 500 for lack of memory, as can the page that starts with them. To get past them in
  a list, send their id as `after`. Where such a history stops an audit, the other customers can be
  audited one by one, by `customer`.

## What's proved, and what's only tested

A rule that's proved holds for every input, and `stet prove` checks that. A rule that's tested holds
in the cases that `stet test --scripts` tries.

### Proved

The proofs begin at the entries that have been read from the database, and end at the decision, list
or audit page that's worked out from them. **Saving the entries, finding the right ones, and sending
the answer are only tested.** A request can also still run out of time or memory.

Each rule counts only what was recorded by `known_at`, and hadn't been corrected by then.
src/rules.stet defines permission, and src/rules/answers.stet says what each answer has to hold.

- **Permission.** A contact is permitted exactly when the customer had an unexpired, unwithdrawn
  grant for that purpose and channel, on wording that names the purpose, had taken effect, and hadn't
  been substantially changed for that purpose. A decision that permits it names the latest such grant.
- **Harm.** A withdrawal beats every grant made before it or at the same moment. An expired grant
  permits nothing. Old wording never covers a purpose that it doesn't name.
- **Substantial changes.** A change ends the grants on all older wording for the purposes that it
  names, whatever wordings follow it. "Older" goes by when a wording takes effect, and not by when the
  customer agreed. So a grant made before the change still counts if its wording takes effect after it.
- **Other purposes.** A wording that leaves a purpose out makes no difference to a decision about it.
  The exception is a `known_at` before the upgrade, when a substantial change counts for every purpose.
- **Refusals.** `no_grant` means that no grant had been made for that customer, purpose and channel.
  Any other reason is true of their latest grant, which the refusal names. A `withdrawal_id` or a
  `new_wording_id` is the latest withdrawal or substantial wording that ended it.
- **Lists.** Of the customers who are found for a page, the list has exactly those who may be
  contacted, each with the latest grant that allows it.
- **Asking again.** For the same `at` and `known_at`, a decision or a list of the same customers is
  always the same, with the same reasons and ids. The order of the facts, other customers' facts and
  anything recorded later make no difference. That no entry can turn up with an earlier time of
  recording is checked by the database, as below.
- **Audits.** Each message that's found for a page goes in just one group, the first of these that fits:
  1. `struck_out`, if a correction struck it out.
  2. `permitted`, if it's permitted in hindsight.
  3. `forbidden_in_hindsight`, if it was permitted by what staff knew when they sent it.
  4. `forbidden`.

  Both of its decisions follow the rules above. Neither later news nor a later correction moves a
  message that staff knew as permitted into `forbidden`. A page with long histories is worked out in
  batches. Splitting off a batch loses no message, and joining two batches' findings loses or regroups
  none. That the page goes through every batch, and is in order, is only tested.
- **Corrections.** For a `known_at` before it, a correction changes no decision, and no list of the
  same customers. From then on, both should be as if the entries had been right from the start. What's
  proved is that a struck-out entry counts for nothing and is never named, and that a replacement or a
  corrected wording counts as if it had always been there, with the dates that were saved for it.
- **Loading.** Every wording, grant and withdrawal that's fetched for an answer is used, and none is
  invented. If there are too many for one page, they're fetched for fewer customers or messages, but
  at least one. That the SQL never cuts a history short is only tested.
- **An entry's date.** The check on a grant's, a withdrawal's or a message's date refuses it exactly
  when it's in the future, or is a day that hasn't begun. A day counts as the earliest moment within
  it, at its offset, that the letter or one that it replaces was entered, or else as its last moment.
  So a correction that keeps a letter's day and offset doesn't move it, unless an older build had.
  Finding the entries that it replaces is only tested.
- **A question's times.** `at` and `known_at` are kept as given, "now" is a fresh reading of the
  service's clock, and a `known_at` that the clock hasn't reached is refused. This proof trusts two
  calls inside the database library, which `stet prove` names.

### Checked by the database on every write

- No fact is updated or deleted. Here and below, a correction is a fact too.
- No entry is struck out twice.
- The clock for times of recording never goes back, and can't be deleted.
- A new fact's time of recording is one that its own transaction moved the clock on to. So it's later
  than every `known_at` that has been answered.
- No grant, withdrawal or message is dated after its time of recording.

That goes for any route or program, but whoever owns the database can turn the checks off.

### Only tested

These parts have tests, and no proof:

- The SQL that finds the right customers, facts, purposes, messages and corrections, and that saves
  what was sent.
- Reading a request's times, days and offsets.
- That the upgrade notes its moment on the wordings, and changes no answer for an earlier `known_at`.
- Finding when each entry was corrected, and which values a wording has had.
- That a correction and its replacement are saved together or not at all, and its refusals.
- That a struck-out message is still found for an audit, and isn't struck out for an earlier `known_at`.
- That an audit of an unknown campaign is refused.
- That pages add up to the same answer however they're cut, and that long histories fit in a
  request's memory and time. Two slow scripts are only run by hand: slow/daily_renewals.py tries a
  million grants, and slow/one_more_grant.py times an audit as a history grows to 200,000.
- That an audit's pages are full, whoever has the long histories.
- The count in `grants_covered`, including while grants are being entered.
- That handlers pass the right question to the proved functions, and send their answers. That
  includes pages and JSON, and that a valid question is answered at all.
- That reading the clock gives the present, and waits for writes under way. A repeated list relies on
  that.
- The other checks on input, retries, roles and tokens, including a token that ends during a request.
- That a request about a few customers reads only a few rows of a large database, whatever else has
  been struck out since Postgres last counted. slow/struck_out_elsewhere.py times an audit among 3
  million messages, and is also run by hand.
- That no reply shows consent to someone without a token, or a token to other staff.

The tests compare decisions, lists and audits with a plain model, over a week in which news comes
late and mistakes are corrected. They also have a clock that's set back, and two real servers that
race. Two of them repeat a few requests hundreds of times, with a crash, a lost reply or another
failure at a different point each time. That covers many of the points at which one could come, but
not all.
