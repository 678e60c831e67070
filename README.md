# support
A collector for derived facts. It holds evidence, such as test reports, and claims that rest on evidence and on other claims. A claim can have several justifications, and lives only while every premise of at least one of them lives, all the way down to standing evidence. Withdraw some evidence, and it reclaims the claims that lost their support, lists them, and gives a supporting tree for anything that's left.

Add it to a Stet project with `stet add PATH/TO/THIS/FOLDER acme/support`, where `acme` is any scope that you like.

```stet
import acme/support { FactHeap }

fn main() {
  var heap = FactHeap<Text>.new()
  rig = heap.add_evidence("fatigue rig report")
  analysis = heap.add_evidence("stress analysis")
  lasts = heap.add_claim("the bracket lasts", [rig])
  heap.justify(lasts, [analysis])
  airworthy = heap.add_claim("the mount is airworthy", [lasts])

  // The analysis rescues both claims, so only the report goes.
  for fallen in heap.withdraw([rig]) { Console.print("lost: {fallen.value}") }

  for row in heap.supporting_tree(airworthy) else [] {
    Console.print("{"  ".repeat(row.depth)}{heap.get(row.fact) else ""}")
  }

  // Now nothing is left to rescue them.
  for fallen in heap.withdraw([analysis]) { Console.print("lost: {fallen.value}") }
}
```
```text
lost: fatigue rig report
the mount is airworthy
  the bracket lasts
    stress analysis
lost: stress analysis
lost: the bracket lasts
lost: the mount is airworthy
```

demo/main.stet is a longer example, with a circle of claims. Build it with `stet build demo/main.stet -o tmp/demo`, and run `tmp/demo`.

## Calls
A `FactHeap<T>` keeps a value of your type `T` for each fact. A `Fact` is a handle of eight bytes, which can be a Map's key. Use it only with the heap that it came from, since another heap may take it for one of its own.

| Call | What it does |
|-|-|
| `add_evidence(value)` | Adds a fact that stands until it's withdrawn. |
| `add_claim(value, premises)` | Adds a claim with its first justification. |
| `justify(claim, premises)` | Gives a claim another justification, which may close a circle. |
| `withdraw(evidence)` | Withdraws a list of evidence. Returns the handle and value of all that was removed, starting with the evidence. |
| `supporting_tree(fact)` | Returns the rows of an outline, each with a `fact`, a `depth` and a `basis`. A claim that's used again is marked `:shown_above`, and isn't unfolded twice. |
| `justifications(fact)` | Lists the complete justifications, starting with the one that the tree uses. |
| `get(fact)` | Returns the value, which you can change in place. |
| `has(fact)`, `is_evidence(fact)` | Say whether a fact stands, and whether it's standing evidence. |
| `size()`, `facts()` | Count and list what stands. |

`get`, `supporting_tree` and `justifications` return none for a fact that has fallen. A fall is final: adding the evidence again doesn't bring a claim back.

The first four calls fail with a `Refusal` if they're given a fact that's `:gone`, a justification with `:no_premises`, or a fact of the wrong kind (`:not_a_claim`, `:not_evidence`). A heap is `:full` at 2^32 - 1 facts, or as many premises.

## How it works
Each claim rests on one of its justifications, its *support*, and the supports never form a circle. A withdrawal has three steps (collector.stet).
1. **Suspect** each claim whose support uses the evidence or another suspect. A claim that has another justification, made only of evidence and older claims, just moves to it, and what rests on that claim isn't visited.
2. **Rescue** each suspect that has a justification with no suspect in it, which may rescue others in turn.
3. **Reclaim** the remaining suspects, and every justification that used one. Later additions reuse their memory.

Its time is linear in the affected neighborhood: the suspects, their justifications, the justifications that use them, and the alternatives of each claim that lost its support. Nothing recurses. Besides its value, a fact takes about 24 bytes, and a justification takes 20, plus 20 for each premise.

These times are from test/scale.stet, on one core of a small virtual machine, with a million claims.

| Work | Time |
|-|-:|
| Add a chain of claims | 0.1 s |
| List the tree of the last one | 0.15 s |
| Replace the report beneath the chain | 50 ns |
| Rescue the chain as a circle, or reclaim it | 0.05 s |
| Withdraw a report that one claim rests on | 90 ns |
| Withdraw 100,000 reports at random from tangled dossiers, in turn | 0.9 s |
| The same, in one call | 1.4 s |

## What's proved
The proofs are checked for a heap of Ints, and cover the calls that return.
- A withdrawal lists exactly the facts that it removed, once each and with their values, and leaves every other value as it was.
- No later call brings back a fact that fell, or gives its handle to another.
- An added value is found under a handle that wasn't in use, and adding a fact or a justification removes or changes no other value.
- A call that's refused changes nothing, and a call is refused only for the reasons above. Telling evidence from claims, and counting the room that's left, are only tested.

## What's only tested
**Which claims fall is tested, and not proved.** tests/model.tests compares the package with a plain model that builds everything up from the evidence afresh, on random histories and on every one of a family of small heaps. It checks that:
- a claim survives exactly when it can be built up from standing evidence, so circles fall and an incomplete justification supports nothing
- the order of withdrawals never changes the survivors
- each survivor's tree uses only justifications that were given, has no circle, and ends in standing evidence.

Other tests check that memory is reused, and that a withdrawal stays in its neighborhood. The indexes of the heap's internal links are checked at run time.
