# support
A collector for derived facts. It holds evidence, such as test reports, and claims that rest on evidence and on other claims. A claim can have several justifications, and lives only while every premise of at least one of them lives, all the way down to standing evidence. Withdraw some evidence, and it reclaims the claims that lost their support, lists them, and gives a supporting tree for anything that's left. A change notice can also take back a justification or a claim, can be tried first, and reports all that it does. A writer can choose which justification a tree shows.

Add it to a Stet project with `stet add PATH/TO/THIS/FOLDER acme/support`, where `acme` is any scope that you like.

```stet
import acme/support { FactHeap }

fn main() {
  var heap = FactHeap<Text>.new()
  rig = heap.add_evidence("fatigue rig report")
  analysis = heap.add_evidence("stress analysis")
  lasts = heap.add_claim("the bracket lasts", [rig])
  heap.justify(lasts, [analysis])
  airworthy = heap.add_claim("the mount is airworthy", [lasts])

  // The analysis rescues both claims, so only the report goes.
  for fallen in heap.withdraw([rig]) { Console.print("lost: {fallen.value}") }

  for row in heap.supporting_tree(airworthy) else [] {
    Console.print("{"  ".repeat(row.depth)}{heap.get(row.fact) else ""}")
  }

  // Now nothing is left to rescue them.
  for fallen in heap.withdraw([analysis]) { Console.print("lost: {fallen.value}") }
}
```
```text
lost: fatigue rig report
the mount is airworthy
  the bracket lasts
    stress analysis
lost: stress analysis
lost: the bracket lasts
lost: the mount is airworthy
```

demo/main.stet is a longer example, with a circle of claims. Build it with `stet build demo/main.stet -o tmp/demo`, and run `tmp/demo`.

## Change notices
A notice is a list of entries, which take effect together.

| Entry | What it does |
|-|-|
| `:withdraw(evidence)` | Withdraws the evidence. |
| `:strike(claim, premises)` | Takes away every copy of the claim's justification that has just these premises, in this order. The premises stay, and it can be given again while the claim stands. |
| `:retire(claim)` | Strikes all of the claim's justifications, so it falls. |

`preview` says what a notice would do, and `apply` does it. This example is demo/notice.stet.

```stet
import acme/support { Entry, Fact, FactHeap }

fn names(heap: FactHeap<Text>, facts: [Fact]) -> Text {
  facts.map(fact => heap.get(fact) else panic("a preview removes nothing")).join(" + ")
}

fn main() {
  var heap = FactHeap<Text>.new()
  rig = heap.add_evidence("rig")
  analysis = heap.add_evidence("analysis")
  coupon = heap.add_evidence("coupon")
  lasts = heap.add_claim("lasts", [rig])
  heap.justify(lasts, [analysis])
  tested = heap.add_claim("tested", [rig, coupon])

  // The last entry is mistyped, since its premises are in the wrong order.
  notice: List<Entry> = [:withdraw(coupon), :strike(lasts, [rig]), :strike(tested, [coupon, rig])]

  impact = heap.preview(notice)
  for change in impact.claims {
    Console.print("{names(heap, [change.fact])} {if change.fell { "falls" } else { "stands" }}")
    for loss in change.lost {
      why = if loss.was_struck { "struck" } else { "needs {names(heap, loss.removed)}" }
      Console.print("  loses {names(heap, loss.premises)} ({why})")
    }

    if change.moved is some(move) {
      Console.print("  moves from {names(heap, move.before)} to {names(heap, move.after)}")
    }
  }

  Console.print("entries skipped: {impact.skipped.size}")

  // Nothing has changed so far. Applying has the same impact, and hands back the values.
  for fallen in heap.apply(notice).fallen { Console.print("removed: {fallen.value}") }
}
```
```text
tested falls
  loses rig + coupon (needs coupon)
lasts stands
  loses rig (struck)
  moves from rig to analysis
entries skipped: 1
removed: coupon
removed: tested
```

An `Impact` has three lists.
- `removed` has each fact that goes, starting with the evidence in the order given.
- `claims` has each claim that fell, lost a justification or moved, starting with those that fell. Each has:
  - its `fact`, and whether it `fell`;
  - the justifications that it `lost`, each with its `premises`, whether it `was_struck`, and which of those premises were `removed`;
  - `moved`, if it survives and the premises directly beneath it in its tree have changed, with those `before` and those `after`.
- `skipped` has each entry that had nothing to act on, in the order given: evidence that was already withdrawn, a claim that had fallen, or a justification that the claim didn't have. Look here for a mistyped one.

Entries are judged against the heap as it was before the notice, and a repeated one counts once. A preview changes nothing, but needs a heap that you may edit, since it tries the notice in place and then undoes it.

## Choosing what a tree shows
`choose(claim, premises)` names one of a claim's justifications, by its premises in the order given. The claim's tree, and every tree that unfolds the claim, then shows those premises directly beneath it, and `justifications` lists them first. The others stay as spares, and no other claim moves. This example is demo/choice.stet.

```stet
import acme/support { Fact, FactHeap }

fn print_tree(heap: FactHeap<Text>, root: Fact) {
  for row in heap.supporting_tree(root) else [] {
    Console.print("{"  ".repeat(row.depth)}{heap.get(row.fact) else ""}")
  }
}

fn main() {
  var heap = FactHeap<Text>.new()
  analysis = heap.add_evidence("analysis")
  lasts = heap.add_claim("lasts", [analysis])
  airworthy = heap.add_claim("airworthy", [lasts])
  rig = heap.add_evidence("rig")
  tested = heap.add_claim("tested", [rig])
  heap.justify(lasts, [tested])

  // The authority would rather see the test.
  heap.choose(lasts, [tested])
  print_tree(heap, airworthy)

  heap.justify(tested, [airworthy])
  heap.choose(tested, [airworthy]) catch :circular(_) { Console.print("refused: a circle") }

  // The chosen premise falls, so the choice ends, and the spare takes over.
  _ = heap.withdraw([rig])
  print_tree(heap, airworthy)
}
```
```text
airworthy
  lasts
    tested
      rig
refused: a circle
airworthy
  lasts
    analysis
```

**A choice lasts** until you choose again for that claim, or the chosen justification is struck or loses a premise. A loss deeper in the tree doesn't end it, and a claim with no choice, whose tree lost something, takes a spare that lets the choices be kept. A choice that has ended never comes back by itself. Additions, previews, refused calls and choices for other claims neither make nor end one.

**The one exception is a circle.** After a loss, a survivor may be *stuck*: it can't be built up from evidence while all the surviving choices are kept. Then **the lowest stuck claim that can move gives way.** That's one with a spare in which no premise is stuck, and with no such claim beneath it in its old tree. If there are several, it may be any of them. It moves to such a spare, which ends its choice, and this is repeated only while some claim is still stuck. A notice's impact reports each move.

Choosing what's already shown moves nothing, but counts as a choice. A choice that can't be honored changes nothing, and fails with the first of these that applies.

| Refusal | Why |
|-|-|
| `:not_a_claim(fact)` | It names evidence as the claim, standing or not. |
| `:gone(claim)` | The claim has fallen. |
| `:no_premises` | It names no premises. |
| `:no_such_justification(claim)` | The claim has no justification with just those premises in that order. It may have been struck, or have lost a premise. |
| `:circular(claim)` | One of the premises is the claim, or has the claim in its tree. If that premise can stand without the claim, make the choices that show it first. |

## Calls
A `FactHeap<T>` keeps a value of your type `T` for each fact. A `Fact` is a handle of twelve bytes, which can be a Map's key. Use it only with the heap that it came from, since another heap may take it for one of its own.

| Call | What it does |
|-|-|
| `add_evidence(value)` | Adds a fact that stands until it's withdrawn. |
| `add_claim(value, premises)` | Adds a claim with its first justification. |
| `justify(claim, premises)` | Gives a claim another justification, which may close a circle. |
| `choose(claim, premises)` | Makes trees show that justification of the claim. |
| `withdraw(evidence)` | Withdraws a list of evidence, and skips any that's already withdrawn. Returns the handle and value of all that was removed, starting with the evidence. |
| `preview(notice)` | Returns the `Impact` that applying the notice next would have. |
| `apply(notice)` | Applies the notice. Returns its `impact`, and in `fallen` the handle and value of all that was removed. |
| `supporting_tree(fact)` | Returns the rows of an outline, each with a `fact`, a `depth` and a `basis`. A claim that's used again is marked `:shown_above`, and isn't unfolded twice. |
| `justifications(fact)` | Lists the complete justifications, starting with the one that the tree uses. |
| `get(fact)` | Returns the value, which you can change in place. |
| `has(fact)`, `is_evidence(fact)` | Say whether a fact stands, and whether it's standing evidence. |
| `size()`, `facts()` | Count and list what stands. |

`get`, `supporting_tree` and `justifications` return none for a fact that has fallen. A fall is final: adding the evidence again doesn't bring a claim back.

`add_evidence`, `add_claim`, `justify` and `withdraw` fail with a `Refusal` if they're given a fact that's `:gone` (other than evidence that's withdrawn again), a justification with `:no_premises`, or a fact of the wrong kind (`:not_a_claim`, `:not_evidence`). `preview` and `apply` refuse a whole notice if it names a fact of the wrong kind, standing or not, or strikes a justification with `:no_premises`. They only say `:gone` of evidence or a claim that this heap never had. A heap is `:full` at 2^32 - 1 facts, or as many premises.

## How it works
Each claim rests on one of its justifications, its *support*, and the supports never form a circle. A withdrawal has three steps (collector.stet).
1. **Suspect** each claim whose support uses the evidence or another suspect. A claim that has another justification, made only of evidence and older claims, just moves to it, and what rests on that claim isn't visited. A chosen claim only does that if its choice is struck or names the evidence itself.
2. **Rescue** each suspect that has a justification with no suspect in it, which may rescue others in turn. The oldest goes first, and a chosen claim waits for its chosen justification. If one is left waiting though a spare is ready, a trial on the side finds the choices that are really lost (lost_choices.stet). After that, only stuck claims can be left waiting.
3. **Reclaim** the remaining suspects, and every justification that used one. Later additions reuse their memory.

A notice takes the same steps (impact.stet), in which a claim whose support is struck moves or is suspected too, and a struck justification rescues nothing. The impact is read off before the third step. A preview then puts back what the first two changed, in place of reclaiming.

The time of either is linear in the affected neighborhood, apart from sorting the claims that are rescued. That neighborhood is the suspects, their justifications, the justifications that use them, and the alternatives of each claim that lost its support. For a notice, it also has the justifications of each claim that an entry names, and the premises that the impact lists. So strike many of one claim's justifications in one notice, and not in one each. Nothing recurses. Besides its value, a fact takes about 40 bytes, and a justification takes 20, plus 20 for each premise.

A choice looks through the claim's justifications for the one that it names, and makes that the support (choice.stet). If its premises all count as older than the claim, that's all. Otherwise it searches up from the claim, oldest first, and down from the premises, newest first, in step (search.stet). If the searches meet, there would be a circle. If they pass one another, just the claims that they went through are reordered, so that the premises count as older. So a choice that rearranges a few facts is quick however large the heap is, and so is refusing a short circle.

**These choices can still be slow.**
- One that really joins two large parts of the heap: much rests on the claim, the premises rest on much, and the second part is newer than the first. It takes about as long as going through the smaller part.
- One that's refused for a long circle, or for a circle whose every way round passes a great many other facts.
- **Spares count too.** The search up reads every justification that names a claim, spare or not. So a claim that a million spares name is as slow as one that a million claims rest on, if the premises also rest on many claims that are newer than it. The order that such a choice leaves usually makes repeating it quick.
- One for a claim that has a great many justifications of its own, since it looks through them. That takes up to 10 ms for a million.
- Now and then, one of many at the same place, which has to make room for them. They're still quick on average.

**Replacing a report is only instant if the claim is given the new report directly,** or older claims. If it's given a new claim on the new report, the withdrawal goes through all that rests on it, each time. So does one that puts a chosen premise in doubt, whether that premise survives or not.

These times are from test/scale.stet, on one core of a small virtual machine, with a million claims.

| Work | Time |
|-|-:|
| Add a chain of claims | 0.1 s |
| List the tree of the last one | 0.15 s |
| Replace the report beneath the chain, directly with a new report | 80 ns |
| Replace it with a new claim on a new report | 50 ms |
| The same, beneath 20 layers of 50,000 claims | 2 s |
| Fell the claim that the base of the chain has chosen | 0.2 s |
| Rescue the chain as a circle, or reclaim it | 0.05 s |
| Withdraw a report that one claim rests on | 90 ns |
| Withdraw 100,000 reports at random from tangled dossiers, in turn | 0.7 s |
| The same, in one call | 1.1 s |
| Preview withdrawing a report that one claim rests on | 600 ns |
| Strike a spare justification | 600 ns |
| Preview and then apply a strike that fells the chain | 1.5 s |
| Choose a new claim on a new report, even for the base of the chain | 400 ns |
| Choose a new claim that comes between two of the chain's | 1 µs |
| Choose among old claims in 20 layers, even after a replacement | 1.5 µs |
| Refuse a circle of two claims | 400 ns |
| Refuse a circle through the whole chain | 0.15 s |
| Choose the top of a newer chain for the base of another | 0.4 s |
| Choose it for a claim that a million spares name | 0.1 s |

## What's proved
These rules are proved of the real code, for every heap and every input, within the limits that follow them.

What stands:
- **A claim stands exactly when it can be built up from standing evidence by justifications that aren't struck,** after every call. So claims that only justify one another all fall, a justification that's missing a premise supports nothing, and no claim falls while it has a complete one.
- `add_evidence` makes evidence, and `add_claim` makes a claim. Evidence stands until a withdrawal or a notice names it.
- **Making the same notices and withdrawals in another order leaves the same survivors,** even if they overlap or some are refused. So does splitting the same standing evidence among withdrawals in another way. The survivors' trees may differ.

Withdrawals and notices:
- Unless it's refused, a withdrawal or a notice leaves none of the evidence that it withdraws, the claims that it retires or the justifications that it strikes.
- It lists exactly the facts that it removed, once each and with their values, and leaves every other value as it was.
- It only suspects the withdrawn evidence, and claims with a justification that's struck or that uses another suspect.
- **An impact tells all that changed and nothing else.** It lists the facts that were removed, the claims that fell, lost a justification or moved, and the entries that had nothing to act on, once each. What it says of each claim's fall, move and lost justifications is true and complete.
- **A preview gives exactly the impact or the refusal that applying the notice next does,** in the same order, and leaves the heap identical.

Trees and choices:
- **Whatever stands has a sound tree.** It uses only justifications that were given and aren't struck, with all of their premises in order, has no circle, ends in standing evidence, and unfolds no claim twice.
- `justifications` lists a justification from when it's given until it's struck or loses a premise, and lists no other. It starts with the one that the tree uses.
- **After a choice that isn't refused, every tree that unfolds the claim shows the chosen premises, and no other claim has moved.** No fact, value or justification is gained or lost.
- **A choice is refused only if** the claim doesn't have that justification, or one of the chosen premises is the claim or has it in its present tree.
- **A claim keeps showing its chosen justification while that survives, unless it's stuck.** A withdrawal or a notice only ends a surviving choice if the claim can't be built up while all surviving choices are kept. That never happens in a heap whose justifications form no circle.
- Only `choose` makes a choice, even of what's already shown, and it changes no other claim's. So one that has ended never comes back by itself. No addition ends a choice or moves a claim.
- A withdrawal or a notice only moves a claim whose tree lost a fact or a justification.

Handles and values:
- An added value is found under a handle that wasn't in use. Adding a fact or a justification removes or changes no other value.
- `has`, `get`, `facts` and `size` agree about what stands.
- No later call brings back a fact that fell, or gives its handle to another. The memory that it and its justifications took is freed for later additions, except that a fact's slot is retired after 2^32 - 1 uses.

Refusals and panics:
- A call that's refused leaves the heap as it was, though a refused addition doesn't hand your value back. A call is refused only for the reasons above, and what the refusal says is true.
- No withdrawal or notice changes whether another is refused. A withdrawal that names only this heap's evidence never is.
- A heap is only `:full` when a call would take it past 2^32 - 1 premises, or as many facts, counting retired slots.
- **Every call ends, and none panics,** whatever handles it's given. The one exception is a deliberate panic once a heap's count of additions, rescues and choices has reached 2^63 - 2.

Where the proofs stop:
- They say nothing of time, and assume that memory doesn't run out.
- They treat all copies of a justification as one. How many copies are kept or listed is only tested.
- They're checked for a heap of Ints, and the code never looks inside a value. Your own release proves those that it relies on again, for your type.
- A handle from another heap, or one that a copy of this heap gave out, may be taken for one of this heap's own. The rules then hold of the fact that it was taken for, and a withdrawal or a notice may skip it as already gone.

To read the proofs, start with support.stet and proved.stet. They compare a heap with its *ledger*: the evidence that hasn't been withdrawn, and every justification that was given and hasn't been struck. ledger.stet defines what can be built up from one, notice.stet what a notice does to one, outline.stet what makes a tree sound, proofs/promises/true_impacts.stet what makes an impact true, proofs/promises/choices_last.stet how long a choice lasts, and proofs/promises/whole_trees_stay.stet which claims may move. The invariants and lemmas behind them are in proofs/.

## What's only tested
- **That a call's work stays in its neighborhood.** test/scale.stet makes up to a million small withdrawals, previews, notices, choices, rescues and trees in a heap of a million claims, under a time limit. It also makes single withdrawals and previews that go through a million justifications or premises of one claim. It times small choices and short circles, at random and at one place, before and after rescues and other choices. network.tests checks that suspicion stops at a claim that can move to an older justification, that a rescue keeps claims in order, and that a choice only reorders those in its way.
- Which stuck claim gives way, that its choice only ends if it moves, and that no more give way once none is stuck.
- The order of what's listed: a withdrawal or an impact starts with the evidence, and its claims with those that fell. Skipped entries are in the order given, and `fallen` in that of `removed`.
- That a justification which was given twice is listed twice, by `justifications` and in an impact, even after a choice, and one that was given once only once. Likewise a removed premise that it names twice.
- That the count which leads to the panic goes up by at most one for each claim that's added or rescued, and for each choice.
- The wording of a refusal. That a notice with several faulty entries is refused for the first, and a choice with several faults for the first in the table above. If another call has several faults, nothing says which one it's refused for.

tests/model.tests also compares the package with a plain model that shares nothing with the claims, on random histories and on every one of a family of small heaps. The indexes of the heap's internal links are still checked at run time, though they're proved to be in range.
