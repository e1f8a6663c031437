# Notes

## Rules that must always hold
1. The cover that I get meets every need as often as I required. If that can't be done, I'm told exactly which needs fall short. If it can, I'm never told that it can't.
2. I can't remove any chosen option, even a free one, without leaving a need short.
3. However my problem falls into pieces, no valid cover of the whole costs less than the lower bound. Whatever the effort, that bound is at least what any one need would cost to meet alone, as often as it's required.
4. The cost that I'm told is the sum of the chosen options' costs.
5. Every reason that I'm given, for an option that stays, one that was set aside or a refusal, is true.
6. Every call ends, with a cover or a refusal, and never panics. The same input gives the same answer.
7. All the pieces together keep to the one effort that I allow. A part of my list that shares no need with the rest can't starve the rest of effort, at any stage.
8. An answer is no larger than my problem and the effort account for, however long the names are.

Those hold for a revision too, going by charges and leaving out barred options. And:

9. A revision never chooses a barred option.
10. The names in use, less those dropped, plus those added, are exactly those chosen.
11. Whatever the effort, no group totals more than its plain patch, and one with an option in use never totals more than its repair. Such a group gets only the new options that its short needs call for, and so none if it's still covered, unless it saves something, and at least my minimum, against that repair.
12. The total, less the savings passed up, is the total that I'd get without a minimum saving.

## Other rules

### Input
- Names are compared exactly. A need that an option lists twice counts once.
- If names repeat and the costs overflow too, the refusal is for whichever comes first in the options.

### Reductions
- An option is outclassed only by as many others as its short needs are still missing, and its reason names them all.
- Of two options with the same cost and needs, the earlier is never set aside as outclassed while the later is undecided. If neither is needed, either may be set aside first. In a revision, one that's in use counts as the earlier.
- An option in use isn't outclassed by a new one of the same charge, even one that meets more needs, since that would be a change for nothing.
- The reductions of a group whose repair keeps an outclassed option come after those of the other groups.

### Effort
- A few dozen passes over the input are made whatever the effort, however many pieces there are, and work that has begun is finished. So the effort can be exceeded by about that much.
- The groups share the effort for finding outclassed options as the pieces share the search's. Once a group has used its share, and any that others left, its outclassed options are left to the search and aren't listed in `reductions`.
- Each byte of a rival's name in a reason takes a step, so long names use a group's share up sooner.
- Each turn that a piece gets after its first costs it a few dozen passes, so a very small amount of unused effort may buy nothing.
- Finding the repairs' new options takes at most half of the repairs' effort.

### Ties in a revision
- If any option is in use, each group falls back on its repair, or on its plain patch without spare options if that's cheaper or the group has nothing in use. The fallback's outclassed options give way to their rivals, and the search's cover only takes its place for a strictly lower total.
- If several sets of new options are the cheapest for the short needs, a repair may have any of them, even if another would let more be dropped.
