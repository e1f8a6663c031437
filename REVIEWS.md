# Reviews

## 2027-01-06, at 7a30c02
Two bugs, of which the second is harmless. No invalid cover, wrong sum, false bound or panic was seen.

### What I tried
Everything went through a built caller that isn't committed.
- 320,000 calls of `solve` and `revise` on 20,000 random problems of 3 to 40 options, against a model written apart, with exact optima for up to 11 options. They had many ties, equal and free options, costs near 2^55, waived and repeated needs, and barred, repeated and unknown names in use, at four efforts and three minimums.
- Known answers: planted covers, odd cycles and traps for the greedy cover. Then one thing changed at a time: the costs' scale up to 10^14, the fee, the minimum, the effort, or one barred or renamed option.
- Nine shapes of 50,000 and 200,000 options (each call under 3 s), a million options (under 6 s), and names of 1,000 bytes.
- No options, empty and odd names, and the largest cost, fee, minimum and effort.

### Bugs
**1. A revision can replace nearly the whole choice for nothing, or to pay more, where one swap would do.**

With `scattered` from tests/shapes.stet, rename one chosen supplier, and change nothing else:
```stet
var options = shapes.scattered(1000, 500, 10, 2000).map(o => Option { ..o, cost: o.cost + 9000 })
in_use: List<Text> = cover.solve(options).chosen.map(choice => choice.name)  // 69, for 672,681
options[67].name = "renamed"
revision = cover.revise(options, in_use, fee: 1)
```
- **Right answer:** add "renamed" and drop "67", for 672,682, or else something cheaper. README.md says that `revise` changes a choice "only where it has to, or where that pays". It was asked for because solving again "swapped 55 of my 91, and cost more".
- **What it did:** added 63 and dropped 62 of the 69, for 676,258. That's 3,576 dearer than the one swap.

It happens on README.md's own 1,000 options of equal cost, `scattered(1000, 200, 6, 1)`, with no fee. Put `solve`'s 39 in use and rename "165". One swap totals 39. The revision swaps all 39, and also totals 39. A minimum saving of 2 doesn't stop that.

A change for nothing also shows on seven options, where the search finishes:

| Option | P | Q | R | Smoke | A | B | D |
|-|-|-|-|-|-|-|-|
| Cost | 2 | 2 | 2 | 5 | 10 | 10 | 19 |
| Meets | a, b | b, c | a, c, boot | boot, login | x, boot | y | x, y |

With Q, R, Smoke, A and B in use, and no fee, swapping A and B for D pays, and totals 28. The revision also swaps R for P, and still totals 28.

The claims permit all three, since they only compare a whole group with its plain patch. README.md warns that a small saving can change much of a choice, which may excuse the third. In the first two, the user saves nothing.

**2. The earlier of two equal options can be set aside first.**

- **Input:** `solve`, with x required twice. A and B each cost 5 and meet x and y. C, D and E each cost 1, and meet x and c, x and d, and y and e.
- **Right answer:** B is set aside before A. NOTES.md says of the later of two equal options that "the reductions set it aside first".
- **What it did:** after forcing E, D and C, it set aside A and then B, as not needed. Only the order is wrong, so it may be the note that should change.

### For the owner to decide
Each of these was seen, and keeps to the rules as they're written.
1. **A spare option defeats the minimum** (an open question in NOTES.md). A costs 10, B 9 and S 100, and each meets x. With A and S in use and a minimum of 50, A is swapped for B, which saves 1.
2. **A group that's held to its patch can still make a swap for a tiny saving.** A costs 10 for x, C 9 for x and y, and D 12 for y and z. With A in use and a minimum of 1,000, adding D is enough, for 22. The revision also swaps A for C, for 21.
3. **One barred option can bring in many, though an exact copy of it is on offer.** 20 options in use, of cost 100 and ten needs each, covered 200 needs exactly, among 1,000 random ones of that cost. Barring one added five, for 2,400, where its copy gives 2,000. The bound did show the gap, and a fee of 1 found the copy.
4. **A cover can be far from the cheapest when costs are equal.** On planted problems like that one, `solve` cost 32% to 41% more than the known best. The bound was exact each time.
5. **A deleted option takes its needs with it, even if it's in use.** Delete Fox from README.md's suppliers, and leave it in `in_use`. The report says "Fox is no longer offered", and nothing says that wire is no longer met. README.md advises barring instead.
6. **The report prints names as they are.** A name with line breaks can fake a section such as "Dropped:", and one need named "a, b" reads as two.
