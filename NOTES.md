# Notes

## Open questions
None.

## Rules that must always hold
In rules 1 to 4, 9, 10 and 16, an entry counts as corrected by then: one that's struck out never
happened.

1. Nobody may be contacted without an unexpired grant of their own for that purpose and channel, and
   everybody who has one may be, unless a rule below stops it.
2. A withdrawal beats every grant made before it, whatever order they were entered in.
3. Agreeing to old wording never covers a purpose added later.
4. After a substantial change to the wording for a purpose, nobody may be contacted for that purpose
   until they agree afresh.
5. Asking what was known at a past moment always returns the same recipient list, with the same
   grant as the evidence for each recipient.
6. Staff are never blamed for news that came after they sent a message, and a message that the
   customer hadn't allowed is never called permitted.
7. The reason and the evidence that a decision gives are true.
8. Once a token's revocation or replacement has been answered, nothing more is saved with it, and no
   request starts to read with it, even one that had begun to arrive.
9. A withdrawal entered by its day beats every grant made on or before that day, except one made after
   the withdrawal, or one that it replaces, was entered within that day.
10. `grants_covered` is 0 only if the withdrawal beats no grant entered before it.
11. A list's or an audit's pages add up to the same answer, however they're cut.
12. A correction changes no decision, list or audit finding for a `known_at` before it was recorded.
13. From that moment, all of it counts at once: decisions and lists are as if the mistaken entries had
    been right from the start.
14. No correction makes a message vanish from an audit, or blames staff for trusting an entry that
    hadn't been corrected when they sent it.
15. A refused correction saves nothing, no entry is struck out twice, and nothing is ever erased.
16. A later wording that leaves a purpose out never brings back a grant that was ended for it.
17. Correcting a letter's customer, purpose, channel or evidence gives the same decisions and lists as
    if it had been entered right the first time.
18. An audit never comes back clean for a campaign that nobody had reported.
19. An audit takes about as long, whatever has been struck out in other campaigns.

## Other rules
The owner has settled these:
- A message whose grant was entered after it was sent is `permitted`, with what staff knew beside it.
- A planned date is a moment, and a withdrawal beats a grant that was made at the same moment.
- A withdrawal is refused until a wording names its purpose.
- Neither a shorter renewal nor a wording that drops a purpose ends a grant.
- Staff set each grant's expiry, and say which wording is substantial.
- A substantial wording ends the grants on older wording only for the purposes that it names. A grant
  for another purpose counts, even if it's made on the older wording after the change.
- `new_wording_id` is the latest substantial wording in effect that names the purpose.
- Tokens outlast the admin who issued them, and a clock that was set far ahead isn't undone.
- A withdrawal that covers no grant is accepted, since the grant may be entered later.
- Only a withdrawal may be dated by a day. It counts as made at the earliest `recorded_at` within
  that day: its own, or that of any withdrawal that it replaces, directly or in turn. If there's none,
  it counts as made in the day's last microsecond.
- A replacement that an older build saved keeps its date.
- No grant or withdrawal is refused because a history is long.
- A clerk may correct grants, and only an admin may correct withdrawals, messages and wordings.
- Striking out can't be undone, but the fact can be entered again.
- A wording is never struck out. Only its `is_substantial` is corrected, and the latest correction
  known stands.
- A struck-out message's `correction_id` is inside the finding's `message`.
- A `known_at` from before the upgrade keeps the old rule for substantial wordings, in decisions, lists
  and audits. So a message sent against that day's answer can be `forbidden`.
- A grant on wording that takes effect after a substantial change counts as agreeing afresh, even if it
  was made earlier.
- A clerk may redate a grant past a withdrawal, just as they may enter one late. The audit still shows
  what staff knew.
- An entry is known from its `recorded_at`, even if its reply had to wait.
- Operators must stop older builds before an upgrade, and a frozen copy can hold up the others' writes.
- A message from before the service had records is never `forbidden_in_hindsight`.

The rest are the program's own:
- The service is for one organization. All of its staff may read every customer's consent.
- A customer is the caller's own id, of 1 to 200 ASCII characters with no spaces. Capitals matter.
- A purpose is 1 to 64 of a-z, 0-9, `_` and `-`, and a wording names 1 to 200 of them.
- Evidence has up to 2,000 characters, a campaign's name 200, and a request's body 512 KiB.
- A grant covers the moment that it's made, but not the moment that it expires.
- A grant after a withdrawal counts again.
- Of two grants or withdrawals made at one moment, a decision names the one that was entered last.
- If several things ended a grant, the reason given is a withdrawal, then expiry, then the wording.
- A withdrawal counts from when the customer made it, and doesn't forbid earlier messages.
- A `utc_offset` needs its colon and minutes. `z` and `-00:00` mean UTC, as they do in RFC 3339.
- No grant, withdrawal, message or `known_at` may be dated in the future.
- Wordings are ordered by when they take effect, which may be past or future. A second wording for
  the same moment gets 409.
- A wording that isn't substantial ends no grant, and a new grant on the older wording still counts.
- A grant on wording that's superseded for its purpose is recorded, but permits nothing.
- A customer may agree to wording once it's entered or in effect. The grant counts once it's in effect.
- A grant is refused if its wording doesn't name its purpose.
- Staff are taken to know all that was entered by the time a message was sent, even after its list
  was built.
- A customer who's named twice in a report of messages was sent two.
- A clerk's malformed correction gets 400, even if it's of a kind that would get 403.
- A correction's field that doesn't belong with its kind gets 400 even if it's null.
- Struck-out entries still count toward a list's `limit` and a history's length. So a page can be
  shorter than if they had never been entered, though the whole list is the same.
- If the database's clock is set back, the service's "now" all but stands still until it catches up.
- The first admin's token is the ADMIN_TOKEN setting, and is revoked only by changing that. The token
  routes refuse its account with 409.
