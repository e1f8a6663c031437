# cover
Picks a low-cost set of overlapping options that meets every need as often as required, such as which tests to run or which suppliers to keep. It says why each option stays, and gives a lower bound, so you know how far from the cheapest the answer can be.

## Using it
Add it to your Stet program with `stet add PATH/TO/cover local/cover`. It uses no ports.

```stet
import local/cover { Option }

fn main() {
  suppliers = [
    Option { name: "Acme", cost: 40, meets: ["bolts", "nuts"] },
    Option { name: "Birch", cost: 35, meets: ["bolts", "paint"] },
    Option { name: "Cole", cost: 30, meets: ["nuts", "paint"] },
    Option { name: "Dunn", cost: 20, meets: ["glass"] },
    Option { name: "Eads", cost: 45, meets: ["glass"] },
    Option { name: "Fox", cost: 25, meets: ["bolts", "wire"] },
  ]

  answer = cover.solve(suppliers, times: Map.of_pairs([("bolts", 2)]))
  Console.print("{answer}")
}
```
```text
Cost 110, which is the least possible.
Chosen:
  Birch (cost 35) is needed for bolts
  Cole (cost 30) is needed for nuts
  Dunn (cost 20) is needed for glass
  Fox (cost 25) is needed for bolts, wire
Settled before the search:
  Eads is set aside: it's outclassed by Dunn
  Fox is forced: too few other options are left for wire
  Dunn is forced: too few other options are left for glass
```
demo/main.stet is the same program.

`solve(options, times, effort)` takes:
- **options.** Each has its own name, a whole-number cost of 0 or more, and the needs that it meets. Each can be chosen once.
- **times** (optional), a `Map<Text, Size>`. Every need that an option meets is required once, unless this gives another number. Use 0 to waive a need. List a need here to be told if no option meets it.
- **effort** (optional), the steps of work that the whole call may take. The default is 500 million, which takes one to four seconds and up to a few hundred megabytes beyond what the input needs. Both grow with the effort. It stops sooner if it proves its answer cheapest. With 0 it takes the forced options and builds a greedy cover. Effort isn't measured by the clock, so the same input always gives the same answer.

It returns a `Cover`:

| Field | What it is |
|-|-|
| `chosen` | Each chosen option's `position`, `name` and `cost`, and `needed_for`, the needs that would fall short without it |
| `cost` | Their total cost |
| `lower_bound` | No cover costs less. If it equals `cost`, the answer is a cheapest one. It's at least what any one need would cost to meet alone |
| `reductions` | The options that were settled before the search, in order, each `:forced_by(need)`, `:outclassed_by(options)` or `:not_needed`. Each reason holds given those before it |

An option is *forced* if a need would fall short without it, even with every other option that's left. It's *outclassed* if enough others cost no more and meet all of its needs that are still short.

Or it fails with `:uncoverable(shortages)`, `:duplicate_name(name)`, or `:costs_too_large` if all the costs together overflow an Int. Each shortage has the `need`, the times `required` and the options `available`. To cover as much as can be covered, lower those needs first:

```stet
var times: Map<Text, Size> = Map.of_pairs([("bolts", 4), ("rope", 1)])
for short in cover.shortages(suppliers, times) { times[short.need] = short.available }
answer = cover.solve(suppliers, times)
```

## Revising a choice
If you already have a choice, `revise` changes it only where it has to, or where that pays.

```stet
in_use: List<Text> = ["Gray", "Birch", "Cole", "Dunn", "Eads", "Fox"]
revision = cover.revise(suppliers, in_use, barred: ["Birch"], fee: 5, times: Map.of_pairs([("bolts", 2)]))
Console.print("{revision}")
```
```text
Cost 115 and fees 5 make 120, which is the least possible.
Added:
  Acme
Dropped:
  Gray is no longer offered
  Birch is barred
  Eads is spare
Chosen:
  Acme (cost 40) is needed for bolts
  Cole (cost 30) is needed for paint
  Dunn (cost 20) is needed for glass
  Fox (cost 25) is needed for bolts, wire
Settled before the search:
  Acme is forced: too few other options are left for bolts
  Eads is set aside: it's outclassed by Dunn
  Cole is forced: too few other options are left for paint
  Fox is forced: too few other options are left for bolts
  Dunn is forced: too few other options are left for glass
```
If nothing is added or dropped, the second line is `No change.`

`revise(options, in_use, barred, fee, times, effort, minimum_saving)` takes what `solve` does, and:
- **in_use,** the names of the options that you use today.
- **barred** (optional), names that are never chosen, even if they're in use. Bar an option rather than deleting it, so that the needs that only it meets are still required. `shortages` takes `barred` too, and ignores unknown names.
- **fee** (optional), 0 or more, for each chosen option that isn't in use.
- **minimum_saving** (optional), 0 or more, the least that's worth a change, as [below](#passing-up-small-savings). With no minimum, the smallest saving can change much of a choice.

A name that's repeated counts once. An option's *charge* is its cost, plus the fee if it isn't in use, and a revision seeks the lowest total charge. It returns a `Revision`:

| Field | What it is |
|-|-|
| `chosen`, `cost` | As in a `Cover`, with the options' own costs and positions |
| `fees`, `total` | The fees for the added options, and those plus `cost` |
| `lower_bound` | No cover without barred options totals less |
| `reductions` | As in a `Cover`, but they compare charges, and never name a barred option |
| `added` | The names of the chosen options that aren't in use, in the options' order |
| `dropped` | Each `name` in use that isn't chosen, in the order first listed, with the first `reason` that fits: `:gone` if no option has that name, `:barred`, `:replaced(needs)` with those of its needs that the chosen options in use would alone leave short, or else `:spare` |
| `passed_up` | `total`, less the total that you'd get with no minimum saving |

The *plain patch* is every unbarred option in use, plus, for each need that those leave short by k, the k cheapest other unbarred options that meet it, earlier first on ties. At any effort, a revision totals no more than that. And if the patch adds nothing, the revision adds something only for a strictly lower total. Both also hold within each *group*: unbarred options that are joined by chains of shared, unwaived needs.

Of two options with the same charge and needs, one in use is preferred, and otherwise the earlier. With nothing in use, nothing barred and no fee, the bound and reductions are `solve`'s. So is the choice, except in a group where `solve`'s costs more than the plain patch, as it can if its search isn't finished.

It refuses for the first of these that applies:
1. `:duplicate_name(name)`, or `:costs_too_large` if all the options' charges, barred or not, overflow together.
2. `:unknown_barred(name)`, for the first barred name that no option has. `solve` never fails with this case of `Refusal`.
3. `:uncoverable(shortages)`, in which barred options don't count as available.

### The repair
Each group that has an option in use is judged against its *repair*, going by charges:
1. The repair adds the cheapest new options that can be found for just the needs that the unbarred options in use leave short. None of those could go while all the ones in use stayed.
2. Then it keeps the cheapest cover that can be found among those and the ones in use, so the spare ones are dropped.

A group's *saving* is its repair's total, less its total in the revision that you'd get with no minimum. If that's 0, or less than your minimum, the group gets its repair. Otherwise it's revised as usual. A group with nothing in use is solved afresh. So if one supplier is renamed, you swap just that one, unless changing more would cost strictly less.

The repair never totals more than the plain patch, though it may have options from outside that. There are two limits:
- **With too little effort, the repair may not be the cheapest.** Finding it takes up to a quarter of the one effort, and doesn't depend on the minimum. A saving is measured from the repair that was found.
- **A group that does save enough may still change throughout,** including swaps that save nothing themselves. A fee discourages those.

### Passing up small savings
Give a `minimum_saving`, in the costs' unit, to leave a group alone unless changing it saves at least that much. The default of 0 takes every saving.

```stet
in_use: List<Text> = ["Acme", "Birch", "Eads", "Fox"]
revision = cover.revise(suppliers, in_use, times: Map.of_pairs([("bolts", 2)]), minimum_saving: 11)
```
Swapping Eads for Dunn saves 25, but swapping Acme for Cole saves only 10, so the report begins:
```text
Cost 120 and fees 0 make 120. No cover totals less than 110.
Savings of 10 were passed up.
Added:
  Dunn
Dropped:
  Eads is replaced for glass
```
Each group is judged alone, by its saving against its [repair](#the-repair). Fees count in that.
- If it's less than the minimum, the group gets its repair. So one that's still covered gets nothing new, and if nothing is spare it stays as it is.
- The repair has no spare options, so dropping them doesn't count toward the saving.
- The lower bound and the refusals are the same whatever the minimum.
- If a group gets its repair, and that has an option that would have been set aside, its `reductions` list only what's still forced or unneeded.

**A fee or a minimum?** Use a fee if each new option really costs you something, such as the work of signing up a supplier. It's counted in the totals, and steers the search toward adding fewer options. Use a minimum if a small saving just isn't worth the bother, since the totals then stay real money. It doesn't limit how much changes in a group that does save enough. You can give both.

## How it works, and how well
It takes forced options and drops outclassed ones until neither is left, though looking for outclassed ones gets at most half of the effort. Each group of options that share no need with the rest has its own share of that, and what it doesn't use goes to the others. Then it splits the rest into *pieces*. Two options that are left are in the same piece if both meet a need that's still short, or if a chain of such options joins them. A need that's waived, or that the forced options already meet often enough, joins nothing.

Each piece gets its own cover and its own lower bound, and the answer adds those to the forced options' cost. A piece starts with a greedy cover, and with what its dearest need would cost alone as its bound. Those are improved by branch and bound, with a price for each need as the bound, and by swapping options in and out.

The pieces share the effort that the reductions leave, half of it equally and half by their size. So one that's too hard to finish can't starve the others, wherever it stands in the list. What a piece doesn't use goes to those that aren't yet proved cheapest.

A revision first finds the repairs, by solving two smaller problems in the same way. The effort for that comes out of the reductions' half. Then the whole problem is searched at its charges, and each group's result is compared with its repair. A minimum saving is applied last, with no further search. On a very large problem, a revision can take about twice as long as `solve`.

These are from bench/main.stet, on random problems with the default effort:

| Options | Needs | Cost with no effort | Cost | Lower bound | Time |
|-:|-:|-:|-:|-:|-:|
| 1,000 | 200, three times each | 2,433 | 2,330 | 2,330 | 8 ms |
| 3,000 | 300 | 85 | 82 | 79 | 0.8 s |
| 1,000, of equal cost | 200 | 43 | 39 | 34 | 1.4 s |
| 10,000 | 100,000 | 5,052,376 | 4,918,547 | 4,117,563 | 3.6 s |
| 200,000 | 20,000 | 74,906 | 72,833 | 69,070 | 3.5 s |
| 4,000, in 100 separate groups | 3,000 | 22,869 | 22,242 | 22,242 | 27 ms |
| 20,000, of equal cost, in 20 separate groups | 4,000 | 856 | 796 | 680 | 1.5 s |

A gap between the cost and the bound may be the bound's fault. It's wide when costs are equal, or when a few options that are far dearer than the rest overlap in several needs. Very large problems, and those with many hard pieces, need more than the default effort to get a close bound, or to improve on the greedy cover at all. More effort usually gives a cheaper cover, but can give a slightly dearer one.

## What's proved
These hold for every call of `solve`, with any effort. The claims are on `solve`, and their terms are in rules.stet.
- It never panics and always ends, so a problem that has a cover gets one, unless two options share a name or the costs overflow.
- The chosen options meet every need as often as required, and `cost` is the sum of their costs.
- No chosen option can be removed. Its `needed_for` isn't empty, and has exactly the needs that would fall short without it, once each.
- No valid cover of the whole problem costs less than `lower_bound`, however it falls into pieces. And that's at least what any one need would cost to meet alone, as often as it's required.
- Every reason in `reductions` is true, given those before it, and no option is listed twice. A forced option is in `chosen`, and one that's set aside isn't. No option that's left off the list is forced or unneeded.
- Every refusal is true. `:duplicate_name` gives a name that two options share, and `:costs_too_large` means that the costs overflow. `:uncoverable` comes only if neither is so, and names exactly the needs that fall short, once each, with the right counts. `shortages` names them in the same way, and also never panics and always ends.
- The reductions are allowed at most half of the effort, and the search of all the pieces together at least half and at most all.

These hold for every call of `revise`, with any effort and any minimum saving. The claims are in revise.stet, and their terms are in revise_rules.stet.
- It never panics and always ends.
- The chosen options meet every need as often as required. None is barred, none can be removed, and each `needed_for` is exact. `cost`, `fees` and `total` are the right sums.
- No cover without barred options totals less than `lower_bound`. And that's at least what any one need would cost to meet alone, at the unbarred options' charges.
- The total is at most the [plain patch](#revising-a-choice)'s, and strictly less if the revision adds something and the patch doesn't. That's so for the whole problem, and within each group.
- The [repair](#the-repair) is a cover with nothing barred, and in no group totals more than the plain patch. None of its new options could go while all those in use stayed. It's the same whatever the minimum.
- A group with an option in use gets exactly its repair unless it saves something against that, and at least the minimum. So it never totals more than its repair.
- A group that saves that much, or has no option in use, gets the same options as with no minimum. A barred option doesn't count as in use here.
- `total`, less `passed_up`, is the total that you'd get with no minimum. The minimum doesn't change `lower_bound`.
- `added` has exactly the chosen names that aren't in use, and `dropped` exactly the names in use that aren't chosen. So the names in use, less those dropped, plus those added, are those chosen.
- Each dropped name has the first reason that fits, and a replaced one has exactly the right needs, once each.
- Every reason in `reductions` is true of the charges, given those before it, and none names a barred option. A forced option is chosen, and one that's set aside isn't.
- It refuses only when it has to, in the order above, and every refusal is true. With barred names, `shortages` still names exactly the needs that fall short.
- The repair is allowed at most a quarter of the effort, the reductions at most half, and the search that follows the repair at least half. They all come out of the one effort.

That the repair is cheap is only tested. The proofs would allow any that keeps the rules above.

Inside a piece's search, it's proved that the branch that it explores next is one with the lowest bound.

The proofs don't cover running out of memory, which includes having 2^32 options or needs, and they don't say how long a call takes. They cover how the effort is handed out, but that the work keeps to it is only tested. They rely on what Stet's own libraries claim, such as sorting, maps and union-find.

## What's only tested
- That the work keeps to the effort. test/effort.sh counts the work that's really done by `solve`, and by `revise` with and without a minimum saving, on ten shapes of problem, against the effort and against the size of the input.
- That the pieces are as small as the rule above makes them, that no group or piece starves another in the reductions, the search or a repair, and that unused effort is passed on.
- That, given enough effort, a repair adds the cheapest new options and keeps the cheapest cover. Small groups are compared with trying every choice.
- That long names can't make an answer huge. The names that its reasons repeat take at most about one byte for every two steps of effort.
- That, given enough effort, `solve` leaves no outclassed option.
- That of two options with the same cost and needs, the later is never chosen without the earlier, and that a revision prefers one that's in use.
- That a revision with nothing in use, nothing barred and no fee has `solve`'s answer, as described above.
- That a revision's reductions leave no option that's forced or unneeded.
- That the cost is low and the bound is close, even with several dear needs among cheap ones, and that more effort raises the bound of a search that can't finish. Small problems are compared with trying every choice, and larger ones with dynamic programming and known optima.
- That it gives the same answer each time. The compiler checks that it uses no clock or other port.
- The printed report, and the order of the needs in `needed_for` and in a refusal.
- The order of `added`, of `dropped` and of a replaced option's needs, and that no name is added or dropped twice.
