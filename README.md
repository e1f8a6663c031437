# cover
This package picks a low-cost set of options that together meet a list of needs, such as which tests to run or which suppliers to keep. You give it the options, each with a cost and the needs that it meets, and say which needs must be met more than once. It tells you what to choose and why each chosen option stays. It also gives a lower bound, so you know how far from the cheapest the answer can be.

Use `solve` to choose from scratch. Use `revise` if you already have a choice, and want to change it only where you have to, or where that pays.

Add the package to your Stet program with `stet add PATH/TO/cover local/cover`. It uses no ports. Each example below is a whole program, and is followed by what it prints.

## Solving
This program chooses among six suppliers, and requires two sources of bolts.

```stet
import local/cover { Option }

fn main() {
  suppliers = [
    Option { name: "Acme", cost: 40, meets: ["bolts", "nuts"] },
    Option { name: "Birch", cost: 35, meets: ["bolts", "paint"] },
    Option { name: "Cole", cost: 30, meets: ["nuts", "paint"] },
    Option { name: "Dunn", cost: 20, meets: ["glass"] },
    Option { name: "Eads", cost: 45, meets: ["glass"] },
    Option { name: "Fox", cost: 25, meets: ["bolts", "wire"] },
  ]

  answer = cover.solve(suppliers, times: Map.of_pairs([("bolts", 2)]))
  Console.print("{answer}")
}
```
```text
Cost 110, which is the least possible.
Chosen:
  Birch (cost 35) is needed for bolts
  Cole (cost 30) is needed for nuts
  Dunn (cost 20) is needed for glass
  Fox (cost 25) is needed for bolts, wire
Settled before the search:
  Eads is set aside: it's outclassed by Dunn
  Fox is forced: too few other options are left for wire
  Dunn is forced: too few other options are left for glass
```
demo/main.stet is the same program.

`solve(options, times, effort)` takes these arguments, of which only the first has to be given:
- **options** are what you can choose from. Each has its own name, a whole-number cost of 0 or more, and the needs that it meets. Each can be chosen once, so a need that's required twice takes two options.
- **times** is a `Map<Text, Size>` that says how often a need is required. A need that isn't listed is required once if an option meets it. Use 0 to waive a need. List a need here if you want to be told when no option meets it.
- **effort** is how many steps of work the whole call may take. The default suits most problems, and [a later section](#effort-and-how-good-the-answers-are) says what it buys.

It returns a `Cover`, which prints as the report above and has these fields:

| Field | What it is |
|-|-|
| `chosen` | The chosen options, in the order that you gave them. Each has its `position`, `name` and `cost`, and `needed_for` lists the needs that would fall short without it. |
| `cost` | The sum of their costs. |
| `lower_bound` | No cover costs less than this. If it equals `cost`, the answer is a cheapest one. |
| `reductions` | The options that were settled before the search, in order. Each has a reason, which holds given those before it. |

A reduction has one of three reasons:
- `:forced_by(need)` means that the need would fall short without the option, even with every other option that's left.
- `:outclassed_by(options)` means that enough other options cost no more, and meet all of its needs that are still short.
- `:not_needed` means that it meets no need that's still short.

## Revising
In this program, you already use five of those suppliers and one that has closed. You want to stop using Birch, and it costs you 5 to sign up a new supplier.

```stet
import local/cover { Option }

fn main() {
  suppliers = [
    Option { name: "Acme", cost: 40, meets: ["bolts", "nuts"] },
    Option { name: "Birch", cost: 35, meets: ["bolts", "paint"] },
    Option { name: "Cole", cost: 30, meets: ["nuts", "paint"] },
    Option { name: "Dunn", cost: 20, meets: ["glass"] },
    Option { name: "Eads", cost: 45, meets: ["glass"] },
    Option { name: "Fox", cost: 25, meets: ["bolts", "wire"] },
  ]

  in_use: List<Text> = ["Gray", "Birch", "Cole", "Dunn", "Eads", "Fox"]
  times: Map<Text, Size> = Map.of_pairs([("bolts", 2)])
  revision = cover.revise(suppliers, in_use, barred: ["Birch"], fee: 5, times: times)
  Console.print("{revision}")
}
```
```text
Cost 115 and fees 5 make 120, which is the least possible.
Added:
  Acme
Dropped:
  Gray is no longer offered
  Birch is barred
  Eads is spare
Chosen:
  Acme (cost 40) is needed for bolts
  Cole (cost 30) is needed for paint
  Dunn (cost 20) is needed for glass
  Fox (cost 25) is needed for bolts, wire
Settled before the search:
  Acme is forced: too few other options are left for bolts
  Eads is set aside: it's outclassed by Dunn
  Cole is forced: too few other options are left for paint
  Fox is forced: too few other options are left for bolts
  Dunn is forced: too few other options are left for glass
```
If nothing is added or dropped, the second line is `No change.`

`revise(options, in_use, barred, fee, times, effort, minimum_saving)` takes what `solve` does, and four more arguments. Only `options` and `in_use` have to be given.
- **in_use** has the names of the options that you use today.
- **barred** has names that are never chosen, even if they're in use. Bar an option rather than deleting it, so that the needs that only it meets are still required. A name that's repeated in either list counts once.
- **fee** is an amount of 0 or more that you pay for each chosen option that isn't in use.
- **minimum_saving** is the least saving that's [worth a change](#passing-up-small-savings), in the costs' unit. The default of 0 takes every saving, and then the smallest one can change much of your choice.

An option's *charge* is its cost, plus the fee if it isn't in use. `revise` seeks the lowest total charge, and returns a `Revision` with these fields:

| Field | What it is |
|-|-|
| `chosen`, `cost` | These are as in a `Cover`, with the options' own costs and positions. |
| `fees`, `total` | The fees for the added options, and those plus `cost`. |
| `lower_bound` | No cover without barred options totals less than this. |
| `reductions` | These are as in a `Cover`, but they compare charges, and never name a barred option. |
| `added` | The names of the chosen options that aren't in use, in the options' order. |
| `dropped` | Each `name` in use that isn't chosen, in the order first listed, with a `reason`. |
| `passed_up` | `total`, less the total that you'd get with no minimum saving. |

A dropped name has the first of these reasons that fits:
1. `:gone` means that no option has that name.
2. `:barred` means that you barred it.
3. `:replaced(needs)` lists those of its needs that the chosen options in use would alone leave short.
4. `:spare` means that there are no such needs.

## When a call is refused
`solve` and `revise` fail with a `Refusal`, for the first of these that applies:
1. `:duplicate_name(name)` means that two options share a name. `:costs_too_large` means that all the options' costs together overflow an Int. In a revision it's their charges that count, whether they're barred or not.
2. `:unknown_barred(name)` gives the first barred name that no option has. Only `revise` fails with this.
3. `:uncoverable(shortages)` means that there's no cover. Each shortage has the `need`, the times that it's `required`, and how many unbarred options are `available`.

`shortages(options, times, barred)` returns the same list without failing, and ignores a barred name that no option has. To cover as much as can be covered, lower each short need to what's available:

```stet
import local/cover { Option }

fn main() {
  suppliers = [
    Option { name: "Acme", cost: 40, meets: ["bolts", "nuts"] },
    Option { name: "Birch", cost: 35, meets: ["bolts", "paint"] },
  ]

  var times: Map<Text, Size> = Map.of_pairs([("bolts", 4), ("rope", 1)])
  for short in cover.shortages(suppliers, times) {
    Console.print("{short}")
    times[short.need] = short.available
  }

  Console.print("What can be covered costs {cover.solve(suppliers, times).cost}.")
}
```
```text
bolts requires 4 options and has 2
rope requires 1 option and has 0
What can be covered costs 75.
```

## What a revision changes
### Groups
`revise` judges each unrelated part of your list by itself. Two unbarred options are in the same *group* if they share a need that isn't waived, or if a chain of such options joins them. Among the six suppliers, Dunn and Eads are one group, and the other four are another. A barred option is in no group.

### The repair
A group with nothing in use is solved afresh. Any other group is judged against its *repair*, which is what you'd get by mending only what's broken:
1. The repair adds the cheapest new options that can be found for just the needs that the unbarred options in use leave short.
2. Then it keeps the cheapest cover that can be found among those and the ones in use, so the spare ones are dropped.

A group's *saving* is its repair's total, less its total in the revision that you'd get with no minimum. Fees count in that, and dropping spare options doesn't, since the repair has already dropped them. If the saving is 0, or less than your minimum, the group gets its repair. So if one supplier is renamed, you swap just that one, unless changing more would cost strictly less.

There are three limits to this:
- **With too little effort, the repair may not be the cheapest.** A saving is measured from the repair that was found.
- **A group that does save enough may still change throughout,** including swaps that save nothing themselves. A fee discourages those, and a minimum doesn't.
- **A group that gets its repair may list fewer reductions.** If the repair has an option that would have been set aside, the group's `reductions` list only what's still forced or unneeded.

### Passing up small savings
In this program, swapping Eads for Dunn saves 25, which is worth the change. Swapping Acme for Cole saves only 10, which isn't.

```stet
import local/cover { Option }

fn main() {
  suppliers = [
    Option { name: "Acme", cost: 40, meets: ["nuts"] },
    Option { name: "Cole", cost: 30, meets: ["nuts"] },
    Option { name: "Dunn", cost: 20, meets: ["glass"] },
    Option { name: "Eads", cost: 45, meets: ["glass"] },
  ]

  revision = cover.revise(suppliers, in_use: ["Acme", "Eads"], minimum_saving: 11)
  Console.print("{revision}")
}
```
```text
Cost 60 and fees 0 make 60. No cover totals less than 50.
Savings of 10 were passed up.
Added:
  Dunn
Dropped:
  Eads is replaced for glass
Chosen:
  Acme (cost 40) is needed for nuts
  Dunn (cost 20) is needed for glass
Settled before the search:
  Eads is set aside: it's outclassed by Dunn
  Dunn is forced: too few other options are left for glass
```

Use a minimum if a small saving just isn't worth the bother, since the totals then stay real money. Use a fee if each new option really costs you something, since it's counted in the totals, and steers the search toward adding fewer options. You can give both. A minimum never changes whether a call is refused, or why.

### The most that a revision can cost
Whatever the effort, you never pay more than for the *plain patch*. That keeps every unbarred option in use. Then, for each need that those leave short by k, it adds the k cheapest other unbarred options that meet it, with the earlier first on ties. A repair may have options from outside the plain patch.

With nothing in use, nothing barred and no fee, a revision has the same bound and reductions as `solve`. It has the same choice too, except in a group where `solve`'s costs more than the plain patch, as it can if the search isn't finished.

## Effort, and how good the answers are
The default effort is 500 million steps, which takes one to four seconds, and up to a few hundred megabytes beyond what the input needs. Both grow with the effort. A call stops sooner if it proves its answer cheapest. With an effort of 0, it takes the forced options and builds a greedy cover. Effort isn't measured by the clock, so the same input always gives the same answer.

A call works in two stages:
1. **The reductions** take forced options and drop outclassed ones until neither is left, though looking for outclassed ones gets at most half of the effort. Each [group](#groups) has its own share of that, and what it doesn't use goes to the others.
2. **The search** gets the rest of the effort. It first splits what's left into *pieces*, which are like groups, except that only the needs that are still short join options. Each piece starts with a greedy cover, and with what its dearest need would cost alone as its bound. Those are improved by branch and bound, with a price for each need as the bound, and by swapping options in and out. The answer adds the pieces' covers and bounds to the forced options.

The pieces share half of the search's effort equally, and half by their size. So one that's too hard to finish can't starve the others, wherever it stands in the list. What a piece doesn't use goes to those that aren't yet proved cheapest.

A revision first finds the repairs, by solving two smaller problems in the same way. That takes up to a quarter of the effort, which comes out of the reductions' half. The minimum saving is applied last, with no further search. On a very large problem, a revision can take about twice as long as `solve`.

These figures are from bench/main.stet, on random problems with the default effort:

| Options | Needs | Cost with no effort | Cost | Lower bound | Time |
|-:|-:|-:|-:|-:|-:|
| 1,000 | 200, three times each | 2,433 | 2,330 | 2,330 | 8 ms |
| 3,000 | 300 | 85 | 82 | 79 | 0.8 s |
| 1,000, of equal cost | 200 | 43 | 39 | 34 | 1.4 s |
| 10,000 | 100,000 | 5,052,376 | 4,918,547 | 4,117,563 | 3.6 s |
| 200,000 | 20,000 | 74,906 | 72,833 | 69,070 | 3.5 s |
| 4,000, in 100 separate groups | 3,000 | 22,869 | 22,242 | 22,242 | 27 ms |
| 20,000, of equal cost, in 20 separate groups | 4,000 | 856 | 796 | 680 | 1.5 s |

A gap between the cost and the bound may be the bound's fault. It's wide when costs are equal, or when a few options that are far dearer than the rest overlap in several needs. Very large problems, and those with many hard pieces, need more than the default effort to get a close bound, or to improve on the greedy cover at all. More effort usually gives a cheaper cover, but can give a slightly dearer one.

## What's proved
These hold for every call of `solve` and `revise`, with any effort and any minimum saving. For a revision, they go by charges, and leave out the barred options.
- The call never panics and always ends. It refuses only when it has to, in [the order above](#when-a-call-is-refused), and every refusal is true.
- `:uncoverable` names exactly the needs that fall short, once each, with the right counts. So does `shortages`, which also never panics and always ends.
- The chosen options meet every need as often as required, and `cost`, `fees` and `total` are the right sums.
- No chosen option can be removed. Its `needed_for` isn't empty, and has exactly the needs that would fall short without it, once each.
- No valid cover costs less than `lower_bound`. And that's at least what any one need would cost to meet alone, as often as it's required.
- Every reason in `reductions` is true, given those before it, and no option is listed twice. A forced option is chosen, and one that's set aside isn't.
- The reductions are allowed at most half of the effort, the main search at least half, and a revision's repairs at most a quarter. They all come out of the one effort.
- Inside a piece's search, the branch that's explored next is one with the lowest bound.

For `solve`, it's also proved that no option that's left out of `reductions` is forced or unneeded.

For `revise`, these are also proved:
- No barred option is chosen, or named in a reduction.
- The total is at most the [plain patch](#the-most-that-a-revision-can-cost)'s, and strictly less if the revision adds something and the patch doesn't. That's so for the whole problem, and within each group.
- The [repair](#the-repair) is a cover with nothing barred, and in no group totals more than the plain patch. None of its new options could go while all those in use stayed. It's the same whatever the minimum.
- A group with an option in use gets exactly its repair unless it saves something against that, and at least the minimum. So it never totals more than its repair.
- A group that saves that much, or has no option in use, gets the same options as with no minimum.
- `passed_up` is the right amount, and the minimum doesn't change `lower_bound`.
- `added` has exactly the chosen names that aren't in use, and `dropped` has exactly the names in use that aren't chosen.
- Each dropped name has the first reason that fits, and a replaced one has exactly the right needs, once each.

The claims are on `solve` in cover.stet, and on `revise` and `passing_up` in revise.stet. Their terms are in rules.stet and revise_rules.stet.

The proofs don't cover running out of memory, which includes having 2^32 options or needs, and they don't say how long a call takes. They rely on what Stet's own libraries claim, such as sorting, maps and union-find.

## What's only tested
- The cost is low and the bound is close, even with several dear needs among cheap ones, and more effort raises the bound of a search that can't finish. Small problems are compared with trying every choice, and larger ones with dynamic programming and known optima.
- Given enough effort, a repair adds the cheapest new options and keeps the cheapest cover. Small groups are compared with trying every choice. The proofs would allow any repair that keeps the rules above.
- The work keeps to the effort that's handed out. test/effort.sh counts the work that's really done by `solve`, and by `revise` with and without a minimum saving, on ten shapes of problem. It compares that with the effort and with the size of the input.
- The pieces are as small as their definition makes them. No group or piece starves another in the reductions, the search or a repair, and unused effort is passed on.
- Long names can't make an answer huge. The names that its reasons repeat take at most about one byte for every two steps of effort.
- Given enough effort, `solve` leaves no outclassed option. A revision's reductions leave no option that's forced or unneeded.
- Of two options with the same cost and needs, the later is never chosen without the earlier. In a revision, of two with the same charge and needs, one that's in use is preferred.
- A revision with nothing in use, nothing barred and no fee has `solve`'s answer, as [described above](#the-most-that-a-revision-can-cost).
- A call gives the same answer each time. The compiler checks that it uses no clock or other port.
- The reports print as shown. test/readme.sh runs the examples on this page.
- The needs in `needed_for`, in a refusal and in a replaced option's reason come in the right order, as do `added` and `dropped`. No name is added or dropped twice.
