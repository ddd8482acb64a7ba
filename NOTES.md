# Notes

## Open questions
- **How is a message sorted if its grant was entered only after it was sent?** The spec has three
  groups for four cases. The customer had agreed, so it's `permitted`. The audit shows beside it
  that staff knew of no grant then.
- **Is a planned date a day or a moment?** A moment, with its offset from UTC. A day needs a time
  zone, and permission can end in the middle of one. The same goes for the date on a paper form.
- **Who wins a tie?** A withdrawal beats a grant that was made at the same moment.
- **Who says how long a grant lasts, and which change is substantial?** Staff do, on each grant and
  each wording. There is one series of wordings, so a substantial change applies to every purpose.
- **How is a mistaken entry corrected, or a customer erased?** The spec asks for neither, and both
  have to be squared with rule 5, so neither is possible. A mistaken grant can be withdrawn. A
  mistaken withdrawal or substantial wording takes a fresh grant.

## Rules that must always hold
1. Nobody may be contacted without an unexpired grant of their own for that purpose and channel, and
   everybody who has one may be, unless a rule below stops it.
2. A withdrawal beats every grant made before it, whatever order they were entered in.
3. Agreeing to old wording never covers a purpose added later.
4. After a substantial change to the wording, nobody may be contacted until they agree afresh.
5. Asking what was known at a past moment always returns the same recipient list, with the same
   grant as the evidence for each recipient.
6. Staff are never blamed for news that came after they sent a message, and a message that the
   customer hadn't allowed is never called permitted.
7. The reason and the evidence that a decision gives are true.
8. Once a token's revocation or replacement has been answered, nothing more is saved with it, and no
   request starts to read with it, even one that had begun to arrive.

## Other rules
- The service is for one organization. All of its staff may read every customer's consent.
- A customer is the caller's own id, of 1 to 200 ASCII characters with no spaces. Capitals matter.
- A purpose is 1 to 64 of a-z, 0-9, `_` and `-`, and a wording names 1 to 200 of them.
- Evidence has up to 2,000 characters, a campaign's name 200, and a request's body 512 KiB.
- A grant covers the moment that it's made, but not the moment that it expires.
- A newer, shorter grant doesn't cut an older one short. A grant after a withdrawal counts again.
- Of two grants or withdrawals made at one moment, a decision names the one that was entered last.
- If several things ended a grant, the reason given is a withdrawal, then expiry, then the wording.
- A withdrawal counts from when the customer made it, and doesn't forbid earlier messages.
- No grant, withdrawal, message or `known_at` may be dated in the future.
- Wordings are ordered by when they take effect, which may be past or future. A second wording for
  the same moment gets 409.
- A wording that isn't substantial ends no grant, even if it drops a purpose.
- A grant on superseded wording is recorded, but permits nothing.
- A customer may agree to wording once it's entered or in effect. The grant counts once it's in effect.
- A grant is refused if its wording doesn't name its purpose, and a withdrawal if no wording does.
- Staff are taken to know all that was entered by the time a message was sent, even after its list
  was built. So a message from before the service had any records is never `forbidden_in_hindsight`.
- A customer who's named twice in a report of messages was sent two.
- If the database's clock is set back, the service's "now" all but stands still until it catches up.
- The first admin's token is the ADMIN_TOKEN setting, and is revoked only by changing that. The token
  routes refuse its account with 409.
