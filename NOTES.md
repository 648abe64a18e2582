# Notes

## Open questions
- **When does a keeping time end?** The spec doesn't say whether the last day counts. Here it does:
  what is bought or cooked on Sunday and keeps 2 days may be eaten at Tuesday's dinner, and a
  "use by" date may be used on that date. A family that wants a margin enters a day less.
- **What if no dinner fits an evening?** No rule is bent. The other evenings are planned, that one
  is left open with the reasons, and the command exits with 1.

## Rules that must always hold
1. Nobody is served an ingredient they can't eat, even through leftovers.
2. Food is used only after it's bought or cooked, and before its entered keeping time ends.
3. Pantry stock plus whole packages bought equals the amounts used plus what's left. Leftovers that
   are cooked during the week count as stock too.
4. If we buy what's on the list, every dinner has all of its ingredients for everyone who's home.
5. No dinner takes longer than we have that evening.
6. Frozen food is never needed before it can have thawed, and we're told when to take it out.
7. A typing mistake is reported. It never quietly drops an allergy or a date.
