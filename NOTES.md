# Notes

## Open questions
None.

## What must always hold
1. A claim survives exactly when it can be built up from standing evidence, by justifications that aren't struck. So claims that only justify one another in a circle all fall, and a justification that's missing even one premise supports nothing.
2. The final survivors don't depend on any choice, or on the order of notices and withdrawals, even if those overlap or some are refused.
3. Evidence stands until it's withdrawn, and a justification is kept until it's struck or loses a premise. What fell is reclaimed for good, and its handle never finds another fact.
4. A withdrawal lists everything that fell, once each, and nothing else. A notice's impact tells all that changed, and nothing else.
5. A preview gives exactly the impact or the refusal that applying the notice next would give, in the same order.
6. Neither a preview nor a refused call changes any later answer, trees and new handles included.
7. Anything that's left has a supporting tree, which uses only justifications that were given and not struck, has no circle, and ends in standing evidence.
8. A choice is only refused if it can't be honored. Otherwise every tree that unfolds the claim then shows the chosen premises directly beneath it, no other claim has moved, and no fact or justification is gained or lost.
9. A claim keeps showing its chosen justification until the next choice for that claim, or until that justification is struck or loses a premise. The one exception is a survivor that can't be built up while all surviving choices are kept, because they lead it into a circle. No withdrawal or notice moves a claim whose tree lost nothing.
10. Withdrawing, previewing and applying touch only the affected neighborhood, which may include what rests on a chosen claim. A choice that only rearranges a few facts, or is refused for a short circle, is quick however much lies above and beneath it, and whatever was rescued or chosen before.
11. No call panics or runs forever, short of running out of memory or making 2^63 - 2 additions, rescues and choices.

## Other rules
- A claim can't be stated before it has support. An axiom is added as evidence.
- A justification may name a premise twice, repeat another justification, or name its own claim. Each is kept as it was given.
- Evidence that one withdrawal names twice is listed once.
- A withdrawal that names a claim is refused even if that claim has fallen, and the refusal is then `:gone`.
- A handle that this heap can't have given isn't refused as `:gone` if it's among the premises of a strike or a choice. It only names a justification that the claim doesn't have.
