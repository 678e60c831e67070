# support
This package keeps track of which conclusions still have support. You give it *evidence*, such as test reports, and *claims* that rest on evidence and on other claims. Both are called *facts*, and they're kept in a *heap*. Each claim has one or more *justifications*, and each of those is a list of facts, called its *premises*.

A claim stands only while it can be built up from standing evidence, by justifications that have all of their premises. When you withdraw evidence, the package removes the claims that lost their support and tells you which they were. For any fact that's left, it can show a tree of what supports it.

## Using it
Add the package to a Stet project with `stet add PATH/TO/THIS/FOLDER acme/support`, where `acme` is any scope that you like. This program gives a claim two justifications, and then withdraws the evidence for each.

```stet
import acme/support { FactHeap }

fn main() {
  var heap = FactHeap<Text>.new()
  rig = heap.add_evidence("fatigue rig report")
  analysis = heap.add_evidence("stress analysis")
  lasts = heap.add_claim("the bracket lasts", [rig])
  heap.justify(lasts, [analysis])
  airworthy = heap.add_claim("the mount is airworthy", [lasts])

  // The analysis rescues both claims, so only the report goes.
  for fallen in heap.withdraw([rig]) { Console.print("lost: {fallen.value}") }

  for row in heap.supporting_tree(airworthy) else [] {
    Console.print("{"  ".repeat(row.depth)}{heap.get(row.fact) else ""}")
  }

  // Now nothing is left to rescue them.
  for fallen in heap.withdraw([analysis]) { Console.print("lost: {fallen.value}") }
}
```
```text
lost: fatigue rig report
the mount is airworthy
  the bracket lasts
    stress analysis
lost: stress analysis
lost: the bracket lasts
lost: the mount is airworthy
```

A `FactHeap<T>` keeps a value of your type `T` for each fact. A `Fact` is a small handle, which you can copy, compare and use as a Map's key.

| Call | What it does |
|-|-|
| `add_evidence(value)` | Adds a fact that stands until it's withdrawn. |
| `add_claim(value, premises)` | Adds a claim with its first justification. |
| `justify(claim, premises)` | Gives a claim another justification, which may close a circle. |
| `withdraw(evidence)` | Withdraws a list of evidence, and skips any that's already withdrawn. It returns the handle and value of all that was removed, starting with the evidence. |
| `apply(notice)` | Applies a [change notice](#change-notices), which can also take back justifications and claims. It returns the `impact`, and in `fallen` the handles and values that were removed. |
| `preview(notice)` | Returns the impact that applying the notice would have. |
| `supporting_tree(fact)` | Returns the rows of an outline, each with a `fact`, a `depth` and a `basis`. A claim that's used again is marked `:shown_above`. |
| `justifications(fact)` | Lists a claim's justifications, starting with the one that its tree shows. The others are its *spares*. |
| `choose(claim, premises)` | [Chooses](#choosing-what-a-tree-shows) which justification the claim's tree shows. |
| `get(fact)` | Returns the value, which you can change in place. |
| `has(fact)`, `is_evidence(fact)` | Say whether a fact stands, and whether it's standing evidence. |
| `size()`, `facts()` | Count and list the facts that stand. |

`get`, `supporting_tree` and `justifications` return none for a fact that has fallen. A fall is final, so adding the evidence again doesn't bring a claim back.

There are longer examples in demo/main.stet, demo/notice.stet and demo/choice.stet. To try one, run `stet run demo/main.stet`.

## What's proved
These rules are proved of the real code, for every heap and every input.

- **A claim stands exactly when it can be built up from standing evidence.** So claims that only justify one another all fall, and a justification that's missing a premise supports nothing. Evidence stands until a withdrawal or a notice names it, and a justification is kept until it's struck or loses a premise.
- **The order of withdrawals and notices never changes the survivors,** even if they overlap or some are refused. Nor does splitting the same standing evidence among withdrawals in another way. The survivors' trees may differ.
- **A withdrawal or a notice takes away all that it names, and reports exactly what it removed.** Each fact is listed once with its value, and no other value changes. An impact is true and complete. Only the evidence, and the claims that depend on it or on a struck justification, are ever suspected of falling.
- **A preview gives exactly the impact or the refusal that applying the notice next does,** and leaves the heap identical.
- **Whatever stands has a sound tree.** It uses only justifications that were given and aren't struck, with their premises in order. It has no circle, ends in standing evidence, unfolds no claim twice, and agrees with `justifications`. A withdrawal or a notice only moves a claim to a spare if its tree lost something, and an addition moves none.
- **A choice is honored, and lasts.** Every tree that unfolds the claim shows it, and nothing else moves or is lost. Only `choose` makes a choice. One whose justification survives is only ended by another choice for that claim, or by a circle.
- **Handles are safe.** An added value is found under a handle that wasn't in use, and no other value changes. The calls that read a heap agree about what stands. What fell never comes back, and its memory is freed for later additions.
- **A refused call changes nothing.** A call is only refused for the [reasons below](#refusals), and what the refusal says is true.
- **Every call ends, and none panics,** within the [limits below](#limits).

The proofs assume that memory doesn't run out, and treat all copies of a justification as one. They're checked for a heap of Ints, and your own release proves those that it relies on again for your type.

## What's only tested
- The speed of each call is tested by test/scale.stet, on heaps of a million claims and under time limits. network.tests checks that a call disturbs no more claims than it should.
- Which claim gives way in a circle is tested, and so is that no more choices end than the rule says.
- The order in which a withdrawal or an impact lists things is tested.
- The number of copies is tested. A justification that was given twice is listed twice, by `justifications` and in an impact, and so is a removed premise that it names twice.
- The wording of each refusal is tested, and so is which one a notice or a choice gets when it has several faults.
- Tests show that each added claim, rescue or choice counts at most once toward the [limit of 2^63 - 2](#limits).

tests/agreement.tests also compares the package with a plain model, which shares nothing with the code or the proofs, on random histories and on every one of a family of small heaps.

## Change notices
A notice is a list of entries, which take effect together. Each is judged against the heap as it was before the notice, and a repeated one counts once.

| Entry | What it does |
|-|-|
| `:withdraw(evidence)` | Withdraws the evidence. |
| `:strike(claim, premises)` | Takes away every copy of the claim's justification that has just these premises, in this order. The premises stay, and it can be given again while the claim stands. |
| `:retire(claim)` | Strikes all of the claim's justifications, so that it falls. |

An `Impact` has three lists.
- `removed` has each fact that goes, starting with the evidence in the order given. `fallen` is in the same order.
- `claims` has each claim that fell, lost a justification or moved, starting with those that fell. Each item gives the `fact`, whether it `fell`, and the justifications that it `lost`. A loss has its `premises`, whether it `was_struck`, and the premises that were `removed`. If a survivor's tree now has other premises directly beneath it, `moved` gives those `before` and `after`.
- `skipped` has each entry that had nothing to act on, in the order given. That's evidence that was already withdrawn, a claim that had fallen, or a justification that the claim didn't have. Look here for a mistyped entry.

`preview` needs a heap that you may edit, since it tries the notice in place and then undoes it.

## Choosing what a tree shows
`choose` names one of a claim's justifications by its premises, in the order given. Choosing the one that's already shown counts as a choice too.

A choice lasts until you choose again for that claim, or until the chosen justification is struck or loses a premise. A loss deeper in the tree doesn't end it, since a claim that has no choice takes a spare that lets the choices be kept. A choice that has ended never comes back by itself.

**The one exception is a circle.** After a loss, a survivor may be *stuck*, which means that it can't be built up from evidence while all the surviving choices are kept. Then the lowest stuck claim that can move gives way. A claim can move if it has a spare in which no premise is stuck, and it's the lowest if no other such claim is beneath it in its old tree. If there are several, it may be any of them. It moves to such a spare, which ends its choice, and this is repeated only while some claim is still stuck.

## Refusals
A call that can't be carried out fails with a `Refusal`. A refused addition doesn't hand your value back.

| Refusal | Why |
|-|-|
| `:not_evidence(fact)` | The call withdraws a claim. |
| `:not_a_claim(fact)` | The call justifies or retires evidence, or strikes or chooses a justification for it. |
| `:gone(fact)` | The fact has fallen, or this heap never had it. |
| `:no_premises` | The list of premises is empty. |
| `:no_such_justification(claim)` | The claim doesn't have the chosen justification, which may have been struck or have lost a premise. |
| `:circular(claim)` | A chosen premise is the claim, or has the claim in its present tree. If that premise has a spare that avoids the claim, choose the spare first. |
| `:full` | The call would take the heap past one of its limits. |

A choice with several faults gets the first refusal in this table. A notice is refused whole, for its first faulty entry. Both are refused for a fact of the wrong kind even if it has fallen. A notice only gets `:gone` for evidence or a claim that this heap never had.

## Limits
- A heap holds up to 2^32 - 1 facts, and as many premises. A fact's slot is retired after 2^32 - 1 uses, and then counts as one of those facts.
- A heap panics on purpose once it has made 2^63 - 2 additions, rescues and choices. A *rescue* is when a claim that was suspected of falling turns out to stand.
- Use a handle only with the heap that gave it out. Another heap, even a copy that has since gone its own way, may take it for one of its own facts or skip it as already gone.
- Besides its value, a fact takes about 40 bytes. A justification takes 20, plus 20 for each premise.

## Speed
A withdrawal or a notice only visits the claims that might fall, their justifications and the justifications that use them. A choice that rearranges a few facts is quick however large the heap is, and so is refusing a short circle. Nothing recurses, so a chain can be of any length.

**These calls can be slow.**
- Replacing a report goes through all that rests on it, if the replacement is a new claim on a new report. It's instant if you give the claim the new report directly, or claims that rank below it.
- A withdrawal that puts a chosen premise in doubt goes through all that rests on the claim that chose it, whether that premise survives or not.
- A strike or a choice looks through the justifications of the claim that it names, which takes a choice up to 10 ms for a million. So strike many of one claim's justifications in one notice.
- A choice can join two large parts of the heap, where much rests on the claim, and the premises rest on much that ranks above it. That takes about as long as going through the smaller part. A spare that names the claim counts as resting on it here. Repeating such a choice is usually quick.
- Refusing a circle is slow if it's long, or if every way around it passes a great many other facts.
- When many choices crowd into one place, one of them now and then has to make room. They're still quick on average.

Claims *rank* in the order that they were added, except where a rescue or a choice has reordered them. These times are from test/scale.stet, with a million claims on one core of a small virtual machine.

| Work | Time |
|-|-:|
| Add a chain of claims, or list its tree | 0.15 s |
| Withdraw a report that one claim rests on | 90 ns |
| Preview that, or strike a spare | 600 ns |
| Withdraw 100,000 reports from tangled dossiers | 1 s |
| Preview and then apply a strike that fells the chain | 1.5 s |
| Replace the report beneath the chain with a new report | 80 ns |
| Replace it with a new claim on a new report | 50 ms |
| Do the same beneath 20 layers of 50,000 claims | 2 to 3 s |
| Fell the claim that the base of the chain has chosen | 0.2 s |
| Make a small choice, or refuse a short circle | 0.4 to 4 µs |
| Refuse a circle through the whole chain | 0.15 s |
| Choose the top of a newer chain for the base of another | 0.4 s |

## Reading the code
support.stet has the calls and their claims, and network.stet has the links between facts. Each claim rests on one justification, its *support*, and ranks above that one's premises, so the supports never form a circle.

collector.stet carries out a withdrawal in three stages. suspicion.stet suspects the claims that might fall, rescue.stet saves those that can still be built up, and reclaim.stet frees the rest. lost_choices.stet decides which choices end on the way. impact.stet takes a notice through the same stages, and reads off its impact before the last. choice.stet and search.stet reorder the claims that are in the way of a choice.

The claims compare a heap with its *ledger*, which is the evidence that hasn't been withdrawn and every justification that hasn't been struck. ledger.stet defines what can be built up from one, notice.stet what a notice does to one, and outline.stet what makes a tree sound. proved.stet has the laws about several calls. Each file directly in proofs/ is about the code file of the same name, proofs/shared/ has the terms and invariants that they all use, and proofs/promises/ has a file for each promise that takes a longer proof.
