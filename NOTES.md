# Notes

## Rules that must always hold
In rules 1 to 6, an entry counts as corrected by then: one that's struck out never happened.

1. Nobody may be contacted without an unexpired grant of their own for that purpose and channel, and
   everybody who has one may be, unless a rule below stops it.
2. A withdrawal beats every grant made before it, whatever order they were entered in.
3. A letter, which is a withdrawal entered by its day, beats every grant made on or before that day,
   except one made after the letter, or one that it replaces, was entered within that day. So
   correcting its customer, purpose, channel or evidence gives the same decisions and lists as if it
   had been entered right the first time.
4. Agreeing to old wording never covers a purpose added later.
5. After a substantial change to the wording for a purpose, nobody may be contacted for that purpose
   until they agree afresh, even if a later wording leaves the purpose out.
6. `grants_covered` is 0 only if the withdrawal beats no grant entered before it.
7. The reason and the evidence that a decision gives are true.
8. Asking what was known at a past moment always returns the same recipient list, with the same
   grant as the evidence for each recipient.
9. A correction changes no decision, list or audit finding for a `known_at` before it was recorded.
   From that moment, all of it counts at once: decisions and lists are as if the mistaken entries had
   been right from the start.
10. A refused correction saves nothing, no entry is struck out twice, and nothing is ever erased.
11. Staff are never blamed for news or a correction that came after they sent a message.
12. An audit hides nothing. It never calls a message permitted that the customer hadn't allowed, loses
    one to a correction, or comes back clean for a campaign that nobody had reported.
13. A list's or an audit's pages add up to the same answer, however they're cut.
14. An audit takes about as long, whatever has been struck out in other campaigns.
15. Once a token's revocation or replacement has been answered, nothing more is saved with it, and no
    request starts to read with it, even one that had begun to arrive.

## Other rules
These are the ones that neither SPEC.md nor README.md gives.

The owner has settled these:
- A withdrawal is refused until a wording names its purpose. One that covers no grant is accepted,
  since the grant may be entered later.
- A shorter renewal doesn't end a grant.
- A wording ends no grant for a purpose unless it's substantial and names that purpose, so dropping a
  purpose ends none. Until one does, even a new grant on the older wording counts.
- A clerk may redate a grant past a withdrawal, just as they may enter one late. The audit still shows
  what staff knew.
- An entry is known from its `recorded_at`, even if its reply had to wait.
- A frozen copy of the service can hold up the others' writes.

The rest are the program's own:
- The service is for one organization. All of its staff may read every customer's consent.
- A customer is the caller's own id, of 1 to 200 ASCII characters with no spaces. Capitals matter.
- A purpose is 1 to 64 of a-z, 0-9, `_` and `-`, and a wording names 1 to 200 of them.
- Evidence has up to 2,000 characters, a campaign's name 200, and a request's body 512 KiB.
- A `utc_offset` needs its colon and minutes. `z` and `-00:00` mean UTC, as they do in RFC 3339.
- Wordings are ordered by when they take effect, which may be past or future. A second wording for
  the same moment gets 409.
- A customer may agree to wording once it's entered or in effect, and the grant counts once it's in
  effect. A grant is refused if its wording doesn't name its purpose. One on wording that's superseded
  for its purpose is recorded, but permits nothing.
- A grant covers the moment that it's made, but not the moment that it expires.
- A withdrawal counts from when the customer made it. It doesn't forbid earlier messages, and a grant
  after it counts again.
- Of two grants or withdrawals made at one moment, a decision names the one that was entered last.
- If several things ended a grant, the reason given is a withdrawal, then expiry, then the wording.
- Staff are taken to know all that was entered by the time a message was sent, even after its list
  was built.
- A customer who's named twice in a report of messages was sent two.
- A correction with a malformed field, such as a blank `reason`, gets 400 even from a clerk who would
  get 403 for its kind. But the 403 comes first if its replacement just has the wrong set of date
  fields, or none.
- A correction's field that doesn't belong with its kind gets 400 even if it's null.
- Struck-out entries still count toward a list's `limit`. So a page can be shorter than if they had
  never been entered, though the whole list is the same.
- If the database's clock is set back, the service's "now" all but stands still until it catches up.
- The first admin's token is the ADMIN_TOKEN setting, and is revoked only by changing that. The token
  routes refuse its account with 409.
