# Notes

## Open questions
None.

## What must always hold
1. A claim survives exactly when it can be built up from standing evidence, by justifications that aren't struck. So claims that only justify one another in a circle all fall, and a justification that's missing even one premise supports nothing.
2. The order of notices and withdrawals never changes the final survivors, even if they overlap or some are refused.
3. A withdrawal lists everything that fell, once each, and nothing else. A notice's impact tells all that changed, and nothing else.
4. A preview gives exactly the impact or the refusal that applying the notice next would give, in the same order. It changes no later answer, trees and new handles included.
5. Anything that's left has a supporting tree, which uses only justifications that were given and not struck, has no circle, and ends in standing evidence.
6. Withdrawing, previewing and applying touch only the affected neighborhood, which may include what rests on a chosen claim. A choice that only rearranges a few facts, or is refused for a short circle, is quick however much lies above and beneath it, and whatever was rescued or chosen before.
7. What fell is reclaimed for good, and its handle never finds another fact.
8. A call that's refused changes nothing.
9. Evidence stands until it's withdrawn, and a justification is kept until it's struck or loses a premise.
10. No call panics or runs forever, short of running out of memory or making 2^63 - 2 additions, rescues and choices.
11. After a choice that isn't refused, every tree that unfolds the claim shows the chosen premises directly beneath it. No other claim has moved, nothing is removed, and no justification is gained or lost.
12. A claim keeps showing its chosen justification until the next choice for that claim, or until that justification is struck or loses a premise. The one exception is a survivor that can't be built up while all surviving choices are kept, because they lead it into a circle. A claim whose tree lost nothing never moves, and choices never change which claims survive.
13. No choice is refused that can be honored.

## Other rules
- Only evidence can be withdrawn, and only a claim can be given a justification.
- A claim can't be stated before it has support. An axiom is added as evidence.
- Evidence that's named twice, in one call or in several, is withdrawn and listed once.
- A withdrawal that names a claim is refused whole, even if that claim has fallen.
- A justification may name a premise twice, repeat another justification, or name its own claim. Each is kept as it was given.
- A refused `add_claim` or `add_evidence` doesn't hand its value back, so a value that can't be copied is lost.
- A justification that loses a premise is dropped for good, even if its claim survives.
- A notice's entries take effect together. Each is judged against the heap as it was before the notice, and a repeated one counts once.
- A strike takes every copy of the justification whose premises are just those, in that order. The premises stay, and it may be given again if its claim still stands. Retiring a claim strikes all of its justifications.
- An entry with nothing to act on is skipped, and listed once: evidence that's already withdrawn, a claim that has fallen, or a justification that the claim doesn't have.
- A notice is refused whole if it names a claim as evidence or evidence as a claim, standing or not, or strikes a justification with no premises. With several such entries, it's refused for the first.
- Like a withdrawal, a notice is refused as `:gone` if its evidence or claim is a handle that this heap can't have given. Such a handle among a strike's premises only gets the strike skipped.
- An impact lists each claim that fell, lost a justification or moved. A survivor has moved if the premises directly beneath it in its tree differ from before, so a change to another copy of the same justification isn't a move.
- A lost justification that was given twice is listed twice. A removed premise that it names twice is listed twice among its removed premises.
- A choice is refused as `:circular` even if the premise that rests on the claim has a spare that avoids it, since no other claim may move.
- A choice whose claim is a handle that this heap can't have given is refused as `:gone`.
