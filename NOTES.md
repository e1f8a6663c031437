# Notes

## Open questions
None.

## Rules that must always hold
1. The cover that I get meets every need as often as I required.
2. If that can't be done, I'm told exactly which needs fall short. If it can, I'm never told that it can't.
3. I can't remove any chosen option, even a free one, without leaving a need short.
4. However my problem falls into pieces, no valid cover of the whole costs less than the lower bound.
5. The cost that I'm told is the sum of the chosen options' costs.
6. Every reason that I'm given, for an option that stays, one that was set aside or a refusal, is true.
7. Every call ends, with a cover or a refusal, and never panics.
8. All the pieces together keep to the one effort that I allow, and the same input gives the same answer. A part of my list that shares no need with the rest can't starve the rest of effort, at any stage.
9. An answer is no larger than my problem and the effort account for, however long the names are.
10. Whatever the effort, the lower bound is at least what any one need would cost to meet alone, as often as it's required.

Those hold for a revision too, going by charges and leaving out barred options. And:

11. A revision never chooses a barred option, and no cover without barred options totals less than its lower bound.
12. Whatever the effort, I never pay more than the plain patch, in any group, and a group that's still covered gets nothing new unless that saves money there.
13. The names in use, less those dropped, plus those added, are exactly those chosen.
14. Whatever the effort, a group with an option in use never totals more than its repair. It gets only the new options that its short needs call for, unless it saves something, and at least my minimum, against that repair.
15. The total, less the savings passed up, is the total that I'd get without a minimum saving.

## Other rules
- A need that an option meets is required once unless `times` gives another number, and 0 waives it. A need that nothing mentions isn't known, so it isn't required.
- A need that can't be covered is a refusal, with no partial cover.
- An option is chosen at most once, so a need that's required twice takes two different options.
- More effort may give a slightly dearer cover, so long as README.md says so.
- A reason names every rival.
- Costs that overflow together are refused, even if the cheapest cover's cost would fit.
- If names repeat and the costs overflow too, the refusal is for whichever comes first in the options. Either comes before `:uncoverable`.
- A need that an option lists twice counts once. Names are compared exactly.
- Of two options with the same cost and needs, the later is never chosen without the earlier, and the reductions set it aside first.
- An option is outclassed only by as many others as its short needs are still missing.
- Looking for outclassed options gets at most half of the effort, which the groups share as the pieces share the search. Once a group has used its share, and any that others left, its outclassed options are left to the search and aren't listed in `reductions`. Each byte of a rival's name in a reason takes a step, so long names use a share up sooner.
- A few dozen passes over the input are made whatever the effort, and work that has begun is finished, so the effort can be exceeded by about that much.
- `chosen` is in the order that the options were given.
- A piece's share of the effort is at least about half of an equal one. Each turn that it gets after its first costs it a few dozen passes, so a very small amount of unused effort may buy nothing.
- However many pieces there are, the work that's done whatever the effort grows only as the input does.
- In a revision, of two unbarred options with the same charge and needs, one that's in use counts as the earlier.
- An option in use isn't outclassed by a new one of the same charge, even one that meets more needs, since that would be a change for nothing.
- If any option is in use, each group starts from its repair, or from its plain patch without spare options if that's cheaper or the group has nothing in use. That loses its outclassed options, and the group keeps it unless the search finds a strictly lower total.
- Finding the repairs takes at most a quarter of the effort, and finding their new options at most half of that. It comes out of the reductions' half, so the search still gets its own half.
- If several sets of new options are the cheapest for the short needs, a repair may have any of them, even if another would let more be dropped.
- A barred option that's in use has no fee in the sum that's tested for overflow.
- Never paying more than the plain patch comes before matching `solve`'s choice.
- A barred option is in no group, so one that's in use gives no group anything to protect.
- If a repair has an option that would have been set aside, even with no minimum saving, its group's reductions list only what's forced or unneeded, after those of the other groups.
