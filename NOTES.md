# Notes

## Open questions
- **How is a message sorted if its grant was entered only after it was sent?** The spec has three
  groups for four cases. The customer had agreed, so it's `permitted`. The audit shows beside it
  that staff knew of no grant then. But so a clerk can clear a `forbidden` message by entering a
  backdated grant, which needs no evidence. The alternative is a fourth group.
- **Is a planned date a day or a moment?** A moment, with its offset from UTC. A day needs a time
  zone, and permission can end in the middle of one. The same goes for the date on a paper form. So
  a letter that's entered as midnight loses to a grant from later that day, and clerks should enter
  the end of the day. The alternative is to take a bare date, and let a withdrawal win all of it.
- **Should a withdrawal for an unknown customer be flagged?** It's accepted, since the grant may be
  entered later. So one for `Ann` gets 201 while `ann` stays on the lists. The alternative is for the
  reply to say how many grants it ended.
- **Should a withdrawal be kept if no wording names its purpose yet?** It's refused as a likely
  misspelling, so wordings have to be entered first, or the withdrawal sent again.
- **Does a shorter renewal, or a wording that drops a purpose, end a grant?** Neither does, and a new
  grant on the older wording still counts. To end them, enter a withdrawal or a substantial wording.
- **Who wins a tie?** A withdrawal beats a grant that was made at the same moment.
- **Who says how long a grant lasts, and which change is substantial?** Staff do, on each grant and
  each wording. There is one series of wordings, so a substantial change applies to every purpose.
- **How is a mistaken entry corrected, or a customer erased?** The spec asks for neither, and both
  have to be squared with rule 5, so neither is possible. A mistaken grant can be withdrawn. A
  mistaken withdrawal or substantial wording takes a fresh grant.
- **What if the database's clock is set far ahead by mistake?** One request takes the service's "now"
  there for good, since rule 5 needs it never to go back. Until real time catches up, grants expire
  early, and a grant made "now" outlives a later withdrawal that has its real date. The alternative
  is to refuse service when the clock jumps, until an operator confirms it.
- **Should what an admin handed out end with their token?** It doesn't. An admin can take any other
  stored account's token and make entries in its name, and the database doesn't record who took it.
  So after an admin's token leaks, replace every account's.
- **How long may a customer's history be?** There's no limit, and a page loads the whole of each. A
  page of 1,000 customers works with 365 grants each, and runs out of memory with 1,095. A smaller
  `limit` gets past that. The alternative is a quota, which would refuse real consent.

## Rules that must always hold
1. Nobody may be contacted without an unexpired grant of their own for that purpose and channel, and
   everybody who has one may be, unless a rule below stops it.
2. A withdrawal beats every grant made before it, whatever order they were entered in.
3. Agreeing to old wording never covers a purpose added later.
4. After a substantial change to the wording, nobody may be contacted until they agree afresh.
5. Asking what was known at a past moment always returns the same recipient list, with the same
   grant as the evidence for each recipient.
6. Staff are never blamed for news that came after they sent a message, and a message that the
   customer hadn't allowed is never called permitted.
7. The reason and the evidence that a decision gives are true.
8. Once a token's revocation or replacement has been answered, nothing more is saved with it, and no
   request starts to read with it, even one that had begun to arrive.

## Other rules
- The service is for one organization. All of its staff may read every customer's consent.
- A customer is the caller's own id, of 1 to 200 ASCII characters with no spaces. Capitals matter.
- A purpose is 1 to 64 of a-z, 0-9, `_` and `-`, and a wording names 1 to 200 of them.
- Evidence has up to 2,000 characters, a campaign's name 200, and a request's body 512 KiB.
- A grant covers the moment that it's made, but not the moment that it expires.
- A newer, shorter grant doesn't cut an older one short. A grant after a withdrawal counts again.
- Of two grants or withdrawals made at one moment, a decision names the one that was entered last.
- If several things ended a grant, the reason given is a withdrawal, then expiry, then the wording.
- A withdrawal counts from when the customer made it, and doesn't forbid earlier messages.
- No grant, withdrawal, message or `known_at` may be dated in the future.
- Wordings are ordered by when they take effect, which may be past or future. A second wording for
  the same moment gets 409.
- A wording that isn't substantial ends no grant, even if it drops a purpose.
- A grant on superseded wording is recorded, but permits nothing.
- A customer may agree to wording once it's entered or in effect. The grant counts once it's in effect.
- A grant is refused if its wording doesn't name its purpose, and a withdrawal if no wording does.
- Staff are taken to know all that was entered by the time a message was sent, even after its list
  was built. So a message from before the service had any records is never `forbidden_in_hindsight`.
- A customer who's named twice in a report of messages was sent two.
- If the database's clock is set back, the service's "now" all but stands still until it catches up.
- The first admin's token is the ADMIN_TOKEN setting, and is revoked only by changing that. The token
  routes refuse its account with 409.
