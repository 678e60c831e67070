# Reviews

## 2027-01-09, at 4a63ad2, after choices were added
One bug, of time. No wrong answer, lost fact or panic was found.

### Bug: choosing newly added claims takes minutes in a large heap
**Input.** Add a report and a chain of a million claims on it, c1 to c1000000. For every hundredth claim, i = 2, 102, 202 and so on, add `t = add_claim(0, [c[i - 1], a new report])` and call `justify(c[i], [t])`. Then call `choose(c[i], [t])` for those 10,000 in turn. So the writer backs a step with a new test, and wants the tree to show it.

It doesn't take a chain. Add 50,000 reports, and then 20 layers of 50,000 claims, each on three facts picked at random from the layer below. For every tenth claim, in random order, add a `t` on that claim's three premises and a new report, and justify the claim by `[t]`. Then make those 100,000 choices in that order.

**Right answer.** Seconds at most. The ticket allows premises "added before or after the claim", says that a choice touches only its neighborhood "however large the rest of the heap is" (NOTES.md's rule 6), and gives 100,000 choices among a million claims ten seconds (case 7). Each `t` here rests only on a report and on what its claim already showed. The very same facts, justifications and choices take well under a second if each `t` was added just before its claim.

**What it did.** No choice was refused, but in an optimized build they took:

| Heap | Choices | Each `t` added after the claims | Each `t` added just before its claim |
|-|-:|-:|-:|
| Chain of a million | 10,000 | 157 s | under 1 ms |
| 20 layers of 50,000 | 100,000 | 226 s | 68 ms |

One choice's time grows with the heap: 0.09 ms in a chain of 10,000, 1 ms in one of 100,000, and 15 ms in one of a million. A shallower heap is fine: 10 layers of 100,000 take 2.6 s. README.md admits that one such choice can take 0.1 s, so the owner may decide to accept this. It's listed as a bug because a run of them takes minutes, at the ticket's own sizes.

### Gaps for the owner to decide
1. **A choice can end without warning, though what was chosen still stands.** Give lasts [analysis] and [tested], where tested is on [rig], and choose [tested]. Add rig2, and retested on [rig2], and give tested [retested]. `withdraw([rig])` lists only rig, and tested survives, but lasts now shows analysis. If tested is given [rig2] directly, lasts keeps showing it. The ticket allows both, and only a notice reports the move. But a writer who replaces a report can end up showing an authority the analysis. Should a claim keep its chosen justification whenever that survives?
2. **Spares slow a choice too, which README.md doesn't say.** It says that a choice is only slow if much rests on the claim and the premises rest on much. Take a claim that nothing rests on, but that a million spares name. Each choice of a new claim on top of a chain of a million took 12 ms.
3. **Going through one claim's justifications a call at a time is quadratic,** as README.md warns. With 20,000, choosing each in turn took 2.5 s, and striking each took 3.3 s, four times as long as with 10,000. It only matters if claims get that many.
4. **A refused `add_claim` drops its value,** as NOTES.md says. A value that can't be copied is lost if one of the premises has just been withdrawn, so such a caller has to ask `has` first.

Another heap's handle still withdraws this heap's own report, with no error. The ticket on notices settled that as a documented limit.

### What else was tried
- 3,000 random histories of 1,000 steps, against a new plain model, with circles, repeated justifications and reused slots. They had 1.4 million choices, 116,000 more that were refused as circular, and 126,000 moves. Survivors, trees, refusals, previews, lists of justifications and counts of copies all agreed.
- Notices that rescue or move a million claims, a choice between two ladders of half a million claims that share their premises, and 100,000 rounds of small calls after a million claims fell. Each took under a second.
- Two orders of withdrawals on 2,000 small heaps. The survivors never differed. The trees did in 30, which no rule forbids.
- Releases of a separate project that imports the package: README.md's three examples, which print what it shows, and one with Text, optional, NaN and uncopyable values. All passed, and so did `stet prove deps`.
