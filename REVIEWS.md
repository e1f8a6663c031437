# Reviews

## 2027-01-06, at 7a30c02
Two bugs, of which the second is harmless. No invalid cover, wrong sum, false bound or panic was seen.

### What I tried
Everything went through a built caller that isn't committed.
- 320,000 calls of `solve` and `revise` on 20,000 random problems of 3 to 40 options, against a model written apart, with exact optima for up to 11 options. They had many ties, equal and free options, costs near 2^55, waived and repeated needs, and barred, repeated and unknown names in use, at four efforts and three minimums.
- Known answers: planted covers, odd cycles and traps for the greedy cover. Then one thing changed at a time: the costs' scale up to 10^14, the fee, the minimum, the effort, or one barred or renamed option.
- Nine shapes of 50,000 and 200,000 options (each call under 3 s), a million options (under 6 s), and names of 1,000 bytes.
- No options, empty and odd names, and the largest cost, fee, minimum and effort.

### Bugs
**1. A revision can replace nearly the whole choice for nothing, or to pay more, where one swap would do.**

With `scattered` from tests/shapes.stet, rename one chosen supplier, and change nothing else:
```stet
var options = shapes.scattered(1000, 500, 10, 2000).map(o => Option { ..o, cost: o.cost + 9000 })
in_use: List<Text> = cover.solve(options).chosen.map(choice => choice.name)  // 69, for 672,681
options[67].name = "renamed"
revision = cover.revise(options, in_use, fee: 1)
```
- **Right answer:** add "renamed" and drop "67", for 672,682, or else something cheaper. README.md says that `revise` changes a choice "only where it has to, or where that pays". It was asked for because solving again "swapped 55 of my 91, and cost more".
- **What it did:** added 63 and dropped 62 of the 69, for 676,258. That's 3,576 dearer than the one swap.

It happens on README.md's own 1,000 options of equal cost, `scattered(1000, 200, 6, 1)`, with no fee. Put `solve`'s 39 in use and rename "165". One swap totals 39. The revision swaps all 39, and also totals 39. A minimum saving of 2 doesn't stop that.

A change for nothing also shows on seven options, where the search finishes:

| Option | P | Q | R | Smoke | A | B | D |
|-|-|-|-|-|-|-|-|
| Cost | 2 | 2 | 2 | 5 | 10 | 10 | 19 |
| Meets | a, b | b, c | a, c, boot | boot, login | x, boot | y | x, y |

With Q, R, Smoke, A and B in use, and no fee, swapping A and B for D pays, and totals 28. The revision also swaps R for P, and still totals 28.

The claims permit all three, since they only compare a whole group with its plain patch. README.md warns that a small saving can change much of a choice, which may excuse the third. In the first two, the user saves nothing.

**2. The earlier of two equal options can be set aside first.**

- **Input:** `solve`, with x required twice. A and B each cost 5 and meet x and y. C, D and E each cost 1, and meet x and c, x and d, and y and e.
- **Right answer:** B is set aside before A. NOTES.md says of the later of two equal options that "the reductions set it aside first".
- **What it did:** after forcing E, D and C, it set aside A and then B, as not needed. Only the order is wrong, so it may be the note that should change.

### For the owner to decide
Each of these was seen, and keeps to the rules as they're written.
1. **A spare option defeats the minimum** (an open question in NOTES.md). A costs 10, B 9 and S 100, and each meets x. With A and S in use and a minimum of 50, A is swapped for B, which saves 1.
2. **A group that's held to its patch can still make a swap for a tiny saving.** A costs 10 for x, C 9 for x and y, and D 12 for y and z. With A in use and a minimum of 1,000, adding D is enough, for 22. The revision also swaps A for C, for 21.
3. **One barred option can bring in many, though an exact copy of it is on offer.** 20 options in use, of cost 100 and ten needs each, covered 200 needs exactly, among 1,000 random ones of that cost. Barring one added five, for 2,400, where its copy gives 2,000. The bound did show the gap, and a fee of 1 found the copy.
4. **A cover can be far from the cheapest when costs are equal.** On planted problems like that one, `solve` cost 32% to 41% more than the known best. The bound was exact each time.
5. **A deleted option takes its needs with it, even if it's in use.** Delete Fox from README.md's suppliers, and leave it in `in_use`. The report says "Fox is no longer offered", and nothing says that wire is no longer met. README.md advises barring instead.
6. **The report prints names as they are.** A name with line breaks can fake a section such as "Dropped:", and one need named "a, b" reads as two.

## 2027-01-07, at b355112
Two bugs, both covers that are valid but not the ones that a user should get. No panic, hang or slow call was seen. The code is as the last review found it, so its findings stand, and aren't repeated.

### What I tried
I looked where the last review didn't, through callers that aren't committed.
- The package as a user gets it: `stet add` into a new program, README.md's four samples, a release of that program, and `stet prove deps`. All worked.
- Twenty problems with structure, such as shift rotas, grids, graphs, test suites and needs required up to 5,000 times, each at six efforts. Then 24,300 smaller ones, to see how much dearer more effort can be.
- One problem beside or inside another: unrelated lists in one call, a need that all options share, and a few very dear options among cheap ones.
- 20,000 small revisions with spare options in use, against the cheapest cover that adds nothing. Revising each of those problems a second time, with no fee, changed nothing.
- Barring 1 to 8 options with fees of up to 10^9, against the cheapest repair that `solve` finds.
- Time and memory with options of 300,000 needs, nested needs, and 300,000 names in use or barred. Each call took under 4 s, and the caller under 600 MB with its input.

### Bugs
The inputs use tests/shapes.stet, and the default effort.

**1. An unrelated part of the list can starve the rest, which then costs 8% more.**
```stet
var suite = shapes.trades(1000).map(o => Option { ..o, meets: o.meets + ["boot"] })
suite.push(Option { name: "smoke", cost: 5, meets: ["boot", "login"] })
suite.push(Option { name: "slow smoke", cost: 6, meets: ["boot", "login"] })
pool = shapes.equal_options(5000)  // It shares no need with the suite.
answer = cover.solve(suite + pool, Map.of_pairs([("x", 2500)]))
```
- **Right answer:** 770,505. Alone, the suite costs 753,005 and the pool 17,500, and both are proved cheapest. README.md says that a piece "can't starve the others, wherever it stands in the list". The owner asked for that because solving unrelated lists together had cost 1.4% more.
- **What it did:** 833,505, with a bound of 715,591, whichever came first. "slow smoke" wasn't set aside, nor "smoke" forced. Without "slow smoke", which is never chosen, the cost is 770,505.

With `trades(100)` it gives 93,826 where 92,805 is right. A shuffled chain of 50,000 options, as in tests/large.tests, is hurt by such a pool too: 26,096 for the chain, where alone it's 25,001.

NOTES.md does allow the looking for outclassed options to stop at half of the effort. It doesn't say that one part of a list may use up the others' share of that.

**2. With spare options in use, a revision can bring in new ones for nothing, or to pay more, where dropping the spare ones would do.**
```stet
options = shapes.scattered(1000, 500, 10, 2000).map(o => Option { ..o, cost: o.cost + 9000 })
good: List<Text> = cover.solve(options).chosen.map(choice => choice.name)  // 69, for 672,681
spare: List<Text> = options.filter(o => not good.has(o.name)).first_items(30).map(o => o.name)
revision = cover.revise(options, good + spare, fee: 1)
```
- **Right answer:** drop the 30 and add nothing, for 672,681, or else something cheaper. README.md says that `revise` changes a choice "only where it has to, or where that pays". NOTES.md says that dropping spare options "doesn't count as a saving that excuses something new".
- **What it did:** added 59 and dropped 88 of the 99, for 677,355. That's 4,674 dearer than adding nothing.

Unlike the last review's first bug, nothing here is barred, renamed or short. It also shows on five options, where the search finishes:

| Option | A | B | C | N | M |
|-|-|-|-|-|-|
| Cost | 10 | 6 | 6 | 5 | 5 |
| Meets | x, y | x | y | x | y |

With A, B and C in use, and no fee, A alone is right, for 10, and effort 0 gives that. The default effort drops all three and adds N and M, also for 10. The claims permit both cases, since they compare with a plain patch that still has its spare options.

### For the owner to decide
Each of these was seen, and keeps to the rules as they're written.
1. **The minimum can be defeated with nothing spare in use.** U costs 100 and V 99, for u and w. X costs 50 for x, and Y 60 for x, y and w. U is in use, and so is a barred option for x and y. With a minimum of 50, U is swapped for V, which saves 1. The other 50 is X, which the plain patch adds and nobody would buy. README.md's advice, to leave spare options out of `in_use`, can't help.
2. **A group that's held to its patch can lose its best option.** A costs 10 for x, y and z, and B, C and D cost 9 for one each. With all four in use and a minimum of 30, A is dropped as spare, for 27. Dropping the other three gives 10, and adds nothing either.
3. **A few dear options can halve the bound.** Take `scattered(3000, 1000, 6, 50)` with 50 added to each cost. Add two options of 1,000,000, for needs "z" and "1", and "z" and "2". One of them has to be chosen, but the cost is 1,012,554 and the bound 509,256. README.md says that the gap is widest when costs are equal.
4. **More effort can be more than "slightly" dearer.** On a planted problem of 205 options, an effort of 300,000 gave 120, proved cheapest, and 3,000,000 gave 149. The default gave 120. It was the worst of its size that I saw, and a few problems of 11 to 25 options were 15% to 25% dearer at a small effort than at 0.
