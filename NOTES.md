# Notes

## Open questions about the spec
- **Which needs must be met?** The spec has the user name only those that must be met more than once. So every need that any option meets is required once, unless the caller gives another number. Zero waives a need.
- **What comes back when a need can't be covered?** `solve` fails and names every such need. It returns no partial cover, which a caller could mistake for a whole one.
- **Can an option be chosen twice?** No. A need that's required twice takes two different options.
- **May more effort give a dearer cover?** It can, a little, since each effort leaves the search a different problem. One of 400 options cost 25 with no effort, 26 with a million steps, and 25 again with ten million. The alternative is to keep the no-effort cover when it's cheaper, but it may hold an option that `reductions` sets aside.
- **Must a reason name every rival?** It does, so choosing 2,500 of 5,000 options with 90-byte names takes about 220 MB, and lists only 695 of the 2,500 that are outclassed. The alternative is a count or positions, which changes `Reason`.
- **Should one option's huge cost refuse the whole problem?** It does if the costs overflow together, as when the largest Int stands for "last resort". The alternative is to refuse only if the chosen cover's cost overflows.

## Rules that must always hold
1. The cover that I get meets every need as often as I required.
2. If that can't be done, I'm told exactly which needs fall short. If it can, I'm never told that it can't.
3. I can't remove any chosen option, even a free one, without leaving a need short.
4. No valid cover costs less than the lower bound.
5. The cost that I'm told is the sum of the chosen options' costs.
6. Every reason that I'm given, for an option that stays, one that was set aside or a refusal, is true.
7. Every call ends, with a cover or a refusal, and never panics.
8. The search stops once the effort that I allow is spent, and the same input gives the same answer.
9. An answer is no larger than my problem and the effort account for, however long the names are.

## Other rules
- If names repeat and the costs overflow too, the refusal is for whichever comes first in the options. Either comes before `:uncoverable`.
- A need that an option lists twice counts once. Names are compared exactly.
- Of two options with the same cost and needs, the later is never chosen without the earlier, and the reductions set it aside first.
- An option is outclassed only by as many others as its short needs are still missing.
- Looking for outclassed options gets at most half of the effort. Past that, they're left to the search and aren't listed in `reductions`. Each byte of a rival's name in a reason takes a step, so long names use that half up sooner.
- A few dozen passes over the input are made whatever the effort, and work that has begun is finished, so the effort can be exceeded by about that much.
- `chosen` is in the order that the options were given.
