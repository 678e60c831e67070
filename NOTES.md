# Notes

## Open questions
- **Will a program keep several heaps, or copies of one?** SPEC.md speaks of just one, so a handle doesn't say which heap it came from. Given the first report of another heap, `withdraw` removes this heap's own first report and what rests on it, or skips it if that's gone, with no error. A heap and its copy likewise give the same handles to what each adds later. To refuse such a handle, each heap and each copy would need an id, from the caller or from a random source, and handles would grow.
- **Should a fallen claim come back if its evidence is added again?** SPEC.md says that it's reclaimed, so it doesn't. Evidence that's added again is a new fact. A withdrawal hands back the values of what fell, so that a caller can state those claims afresh.
- **Is a justification with no premises complete?** Read strictly it is, but its claim would rest on no evidence and could never fall. It's refused. Add an axiom as evidence.
- **May a claim be stated before it has support?** It would have to be reclaimed at once, so it's refused, and so is any justification that names a fact that's gone.

## What must always hold
1. A claim survives exactly when it can be built up from standing evidence. So claims that only justify one another in a circle all fall, and a justification that's missing even one premise supports nothing.
2. The order of withdrawals never changes the final survivors, even if they overlap or some are refused.
3. A withdrawal lists everything that fell, once each, and nothing else.
4. Anything that's left has a supporting tree, which uses only justifications that were given, has no circle, and ends in standing evidence.
5. A withdrawal touches only the affected neighborhood, however large the rest of the heap is.
6. What fell is reclaimed, and its handle never finds another fact.
7. A call that's refused changes nothing.
8. Evidence stands until it's withdrawn, and a justification is kept until it loses a premise.
9. No call panics or runs forever, short of running out of memory or making 2^63 - 2 additions and rescues.

## Other rules
- Only evidence can be withdrawn, and only a claim can be given a justification.
- Evidence that's named twice, in one call or in several, is withdrawn and listed once.
- A withdrawal that names a claim is refused whole, even if that claim has fallen.
- A justification may name a premise twice, repeat another justification, or name its own claim. Each is kept as it was given.
- A refused `add_claim` or `add_evidence` doesn't hand its value back, so a value that can't be copied is lost.
- A justification that loses a premise is dropped for good, even if its claim survives.
