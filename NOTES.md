# Notes

## Open questions
- **How is a message sorted if its grant was entered only after it was sent?** The spec has three
  groups for four cases. The customer had agreed, so it's `permitted`. The audit shows beside it
  that staff knew of no grant then.
- **Is a planned date a day or a moment?** A moment, with its offset from UTC. A day needs a time
  zone, and permission can end in the middle of one. The same goes for the date on a paper form.
- **Who wins a tie?** A withdrawal beats a grant that was made at the same moment.
- **Who says how long a grant lasts, and which change is substantial?** Staff do, on each grant and
  each wording. There is one series of wordings, so a substantial change applies to every purpose.
- **How is a mistaken entry corrected, or a customer erased?** The spec asks for neither, and both
  have to be squared with rule 5, so neither is possible. A mistaken grant can be withdrawn. A
  mistaken withdrawal or substantial wording takes a fresh grant.

## Rules that must always hold
1. Nobody may be contacted without an unexpired grant of their own for that purpose and channel, and
   everybody who has one may be, unless a rule below stops it.
2. A withdrawal beats every grant made before it, whatever order they were entered in.
3. Agreeing to old wording never covers a purpose added later.
4. After a substantial change to the wording, nobody may be contacted until they agree afresh.
5. Asking what was known at a past moment always returns the same recipient list.
6. Staff are never blamed for news that came after they sent a message, and a message that the
   customer hadn't allowed is never called permitted.
