# Reviews

## 2027-01-09, at 4a63ad2, after choices were added
One bug, of time. No wrong answer, lost fact or panic was found.

### Bug: choosing newly added claims takes minutes in a large heap
**Input.** Add a report and a chain of a million claims on it, c1 to c1000000. For every hundredth claim, i = 2, 102, 202 and so on, add `t = add_claim(0, [c[i - 1], a new report])` and call `justify(c[i], [t])`. Then call `choose(c[i], [t])` for those 10,000 in turn. So the writer backs a step with a new test, and wants the tree to show it.

It doesn't take a chain. Add 50,000 reports, and then 20 layers of 50,000 claims, each on three facts picked at random from the layer below. For every tenth claim, in random order, add a `t` on that claim's three premises and a new report, and justify the claim by `[t]`. Then make those 100,000 choices in that order.

**Right answer.** Seconds at most. The ticket allows premises "added before or after the claim", says that a choice touches only its neighborhood "however large the rest of the heap is" (NOTES.md's rule 6), and gives 100,000 choices among a million claims ten seconds (case 7). Each `t` here rests only on a report and on what its claim already showed. The very same facts, justifications and choices take well under a second if each `t` was added just before its claim.

**What it did.** No choice was refused, but in an optimized build they took:

| Heap | Choices | Each `t` added after the claims | Each `t` added just before its claim |
|-|-:|-:|-:|
| Chain of a million | 10,000 | 157 s | under 1 ms |
| 20 layers of 50,000 | 100,000 | 226 s | 68 ms |

One choice's time grows with the heap: 0.09 ms in a chain of 10,000, 1 ms in one of 100,000, and 15 ms in one of a million. A shallower heap is fine: 10 layers of 100,000 take 2.6 s. README.md admits that one such choice can take 0.1 s, so the owner may decide to accept this. It's listed as a bug because a run of them takes minutes, at the ticket's own sizes.

### Gaps for the owner to decide
1. **A choice can end without warning, though what was chosen still stands.** Give lasts [analysis] and [tested], where tested is on [rig], and choose [tested]. Add rig2, and retested on [rig2], and give tested [retested]. `withdraw([rig])` lists only rig, and tested survives, but lasts now shows analysis. If tested is given [rig2] directly, lasts keeps showing it. The ticket allows both, and only a notice reports the move. But a writer who replaces a report can end up showing an authority the analysis. Should a claim keep its chosen justification whenever that survives?
2. **Spares slow a choice too, which README.md doesn't say.** It says that a choice is only slow if much rests on the claim and the premises rest on much. Take a claim that nothing rests on, but that a million spares name. Each choice of a new claim on top of a chain of a million took 12 ms.
3. **Going through one claim's justifications a call at a time is quadratic,** as README.md warns. With 20,000, choosing each in turn took 2.5 s, and striking each took 3.3 s, four times as long as with 10,000. It only matters if claims get that many.
4. **A refused `add_claim` drops its value,** as NOTES.md says. A value that can't be copied is lost if one of the premises has just been withdrawn, so such a caller has to ask `has` first.

Another heap's handle still withdraws this heap's own report, with no error. The ticket on notices settled that as a documented limit.

### What else was tried
- 3,000 random histories of 1,000 steps, against a new plain model, with circles, repeated justifications and reused slots. They had 1.4 million choices, 116,000 more that were refused as circular, and 126,000 moves. Survivors, trees, refusals, previews, lists of justifications and counts of copies all agreed.
- Notices that rescue or move a million claims, a choice between two ladders of half a million claims that share their premises, and 100,000 rounds of small calls after a million claims fell. Each took under a second.
- Two orders of withdrawals on 2,000 small heaps. The survivors never differed. The trees did in 30, which no rule forbids.
- Releases of a separate project that imports the package: README.md's three examples, which print what it shows, and one with Text, optional, NaN and uncopyable values. All passed, and so did `stet prove deps`.

## 2027-01-09, at 60c8d32, a second review of the same code
Two more bugs of time, both in `choose`. No wrong answer, lost fact or panic was found. They may share a cause with the bug above, which is still there, but neither needs the chosen premises to be newly added. So try a fix on all three. Times are for an optimized build.

### Bug 1: after one report is replaced, choices among old claims take minutes
**Input.**
1. Add a report, a claim `standard` on it, and 50,000 claims on `standard`. Above those add 20 layers of 50,000 claims. Give each claim two justifications as it's added, each of three claims picked at random from the layer below. So every premise was added before its claim.
2. Pick 100,000 of the million at random, and choose the second justification of each.
3. Replace the report: `justify(standard, [add_claim(0, [a new report])])`, and withdraw the old one. Only that report is removed, but about half of the choices end (gap 1, below).
4. Make the choices of step 2 again.

**Right answer.** Step 4 takes about as long as step 2, and seconds at most. The claims, their justifications and the choices are the same, and half of those are already shown. The ticket gives 100,000 choices among a million claims ten seconds (case 7).

**What it did.** Step 2 took 0.1 s, and step 4 took **150 s**. Every choice was honored. If `standard` is given the new report directly, step 4 takes 75 ms. With 10 layers of 100,000 it takes 1.5 s.

A single choice does the same harm in a deeper heap. Take 20,000 reports and 50 such layers of 20,000. For one claim of the middle layer, add a `t` on the premises that it shows, justify it by `[t]`, and choose that, which takes 0.2 s. Choosing the second justification of 100,000 random claims then took **437 s**, and was no faster at the end than at the start. Without that one choice, they took 0.1 s.

README.md only warns of minutes "for a choice of newer claims", and the review above found earlier claims fast. That holds only until something has been rescued or reordered.

### Bug 2: refusing the smallest circle takes as long as searching much of the heap
**Input.** Add a report and a chain of a million claims on it, c1 to c1000000. For i = 2, 102, 202 and so on, call `justify(c[i], [c[i + 1]])`, so that the two claims justify one another. Then call `choose(c[i], [c[i + 1]])` for those 10,000 in turn, and catch each refusal. A tool that prefers each claim's latest justification would do this.

**Right answer.** 10,000 refusals as `:circular`, in well under a second. The claim is directly beneath the chosen premise, so nothing else bears on the answer. The ticket says that a choice touches only its neighborhood, "however large the rest of the heap is", and a refusal has nothing to change.

**What it did.** It refused them all, in **199 s**. One refusal takes 0.14 ms in a chain of 10,000, 1.5 ms in one of 100,000, and 20 ms in one of a million. `choose(c, [c])`, which names the claim itself, is just as slow. In 20 layers of 50,000 claims, each on three random facts from the layer below, 20,000 refusals of such a pair took 112 s.

### Gaps for the owner to decide
1. **Replacing one report can end half of a heap's choices, without a word.** This is the first gap of the review above, but it isn't confined to the claims next to the report. In step 3 of bug 1, `withdraw` listed one report, no claim fell, and only `standard` lost a justification. Yet 49,838 of the 100,000 chosen claims went back to the justification that the writer had turned down. If `standard` is given the new report directly, all 100,000 stay. The ticket allows it. But the heap keeps no list of choices, so a writer can only restore them from their own records, or from a notice's impact. Should a claim keep its chosen justification whenever that survives?
2. **Replacing a report by a new claim goes through all that rests on it, each time.** Take a chain of a million, in which every 10,000th claim also needs a claim on a report of its own. Replacing those 100 reports in turn took 0.13 ms with new reports, and 1.7 s with a new claim on each new report. SPEC.md counts the dependents as the neighborhood, so it isn't a bug, but README.md's "50 ns" for replacing a report only holds of the first way.

### What else was tried
- Twelve histories on heaps of 20,000 facts, deep and with circles, against a new plain model. They had 115,000 choices, 4,600 more that were refused as circular, and 300 notices that moved 44,000 claims. Survivors, refusals, previews, moves and counts of losses and of justifications all agreed, and no tree had a circle.
- Releases of 13 importing programs, whose values were records, variants, Maps, `Frozen`s, a recursive type, a ranged Int, an empty record and another `FactHeap`, among others. Three had `must only panic explicitly`, and one of those had two kinds of heap and claims of its own that rely on the package's. All were released, and printed the right answers.
- The package's tests, optimized and as JavaScript: all 63 passed. As Wasm none failed, but one exhaustive test in tests/model.tests didn't finish in its 30 s.
- Using one slot 2^32 - 1 times, and going on. The slot was retired, and its first handle never came back.
- Building, choosing in, previewing and reclaiming a circle of 100,000 claims 500 times. That took no more memory than 5 times did.
- Notices that might collide in a hash table: evenly spaced handles, and 100,000 long strikes that differ only in their middle premise. None took over 0.3 s.
