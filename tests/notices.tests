import support { Entry, FactHeap, Impact, Loss, Refusal }
import ./helpers { broken, fell, moved, stayed, struck }
import ./mount { Mount }

// Applies the notice, after a preview that has to foretell its impact.
fn apply(edit heap: FactHeap<Text>, notice: [Entry]) -> Impact {
  foretold = heap.preview(notice)
  expect heap.apply(notice).impact == foretold
  foretold
}

fn expect_refusal(edit heap: FactHeap<Text>, notice: [Entry], why: Refusal) {
  expect heap.preview(notice) fails why
  expect heap.apply(notice) fails why
}

test "a withdrawn report fells one claim, moves another and costs a third its spare" {
  var m = Mount.new()
  impact = m.heap.preview([:withdraw(m.rig)])
  expect impact.removed == [m.rig, m.tested] and impact.skipped == []
  expect impact.claims == [
    fell(m.tested, [broken([m.rig, m.coupon], [m.rig])]),
    moved(m.lasts, [broken([m.rig], [m.rig])], [m.rig], [m.analysis]),
    stayed(m.coated, [broken([m.rig], [m.rig])]),
  ]

  expect m.heap.size() == 7
  expect (m.heap.supporting_tree(m.lasts) else []).map(row => row.fact) == [m.lasts, m.rig]

  applied = m.heap.apply([:withdraw(m.rig)])
  expect applied.impact == impact
  expect applied.fallen.map(one => (one.fact, one.value)) == [(m.rig, "rig"), (m.tested, "tested")]
}

test "a struck justification no longer rescues its claim, and its premises stay" {
  var m = Mount.new()
  impact = apply(edit m.heap, [:strike(m.lasts, [m.rig])])
  expect impact.removed == [] and impact.skipped == []
  expect impact.claims == [moved(m.lasts, [struck([m.rig])], [m.rig], [m.analysis])]
  expect m.heap.withdraw([m.analysis]).map(one => one.fact) == [m.analysis, m.lasts, m.airworthy]
  expect m.heap.has(m.rig)
}

test "a retired claim falls with what rests on it, and retiring it again is skipped" {
  var m = Mount.new()
  impact = apply(edit m.heap, [:retire(m.coated)])
  expect impact.removed == [m.coated, m.airworthy] and impact.skipped == []
  expect impact.claims == [
    fell(m.coated, [struck([m.coupon]), struck([m.rig])]),
    fell(m.airworthy, [broken([m.lasts, m.coated], [m.coated])]),
  ]

  again = apply(edit m.heap, [:retire(m.coated)])
  expect again == Impact { removed: [], claims: [], skipped: [:retire(m.coated)] }
}

test "striking the way into a circle fells it, unless it has another" {
  var heap = FactHeap<Text>.new()
  e = heap.add_evidence("e")
  f = heap.add_evidence("f")
  a = heap.add_claim("a", [e])
  b = heap.add_claim("b", [a])
  heap.justify(a, [b])
  var with_spare = copy heap
  with_spare.justify(b, [f])

  impact = apply(edit heap, [:strike(a, [e])])
  expect impact.removed == [a, b] and heap.facts() == [e, f]
  expect impact.claims == [fell(a, [struck([e]), broken([b], [b])]), fell(b, [broken([a], [a])])]

  rescue = apply(edit with_spare, [:strike(a, [e])])
  expect rescue.removed == []
  expect rescue.claims == [moved(a, [struck([e])], [e], [b]), moved(b, [], [a], [f])]
}

test "a strike takes every copy with its premises in that order, which can be given again" {
  var heap = FactHeap<Text>.new()
  [x, y, z] = ["x", "y", "z"].map(name => heap.add_evidence(name)) else panic("three")
  c = heap.add_claim("c", [x, y])
  heap.justify(c, [x, y])
  heap.justify(c, [z])
  before = heap.justifications(c)

  mistyped = apply(edit heap, [:strike(c, [y, x])])
  expect mistyped == Impact { removed: [], claims: [], skipped: [:strike(c, [y, x])] }
  expect heap.justifications(c) == before

  impact = apply(edit heap, [:strike(c, [x, y])])
  expect impact.skipped == [] and heap.justifications(c) == [[z]]
  expect impact.claims == [moved(c, [struck([x, y]), struck([x, y])], [x, y], [z])]

  heap.justify(c, [x, y])
  _ = heap.withdraw([z])
  expect heap.has(c)
}

test "a claim that's rescued with the premises that it had isn't listed" {
  var heap = FactHeap<Text>.new()
  a = heap.add_evidence("a")
  base = heap.add_claim("base", [a])
  top = heap.add_claim("top", [base, base])
  for _ in 0..each(0..3) { heap.justify(top, [base, base]) }
  spare = heap.add_claim("spare", [heap.add_evidence("b")])
  heap.justify(base, [spare])

  impact = apply(edit heap, [:strike(base, [a])])
  expect impact.claims == [moved(base, [struck([a])], [a], [spare])]
}

test "a claim that moves twice is listed once, from where it began to where it ended" {
  var heap = FactHeap<Text>.new()
  [a, b, c] = ["a", "b", "c"].map(name => heap.add_evidence(name)) else panic("three")
  on_b = heap.add_claim("on b", [b])
  top = heap.add_claim("top", [a])
  heap.justify(top, [c])
  heap.justify(top, [on_b, c, on_b])

  impact = apply(edit heap, [:withdraw(a), :withdraw(b)])
  lost = [broken([a], [a]), broken([on_b, c, on_b], [on_b, on_b])]
  expect impact.claims == [fell(on_b, [broken([b], [b])]), moved(top, lost, [a], [c])]
}

test "two notices that overlap leave the same survivors in either order" {
  var m = Mount.new()
  var other = copy m.heap
  one: List<Entry> = [:withdraw(m.rig), :strike(m.lasts, [m.analysis])]
  another: List<Entry> = [:strike(m.lasts, [m.rig]), :retire(m.tested)]

  expect apply(edit m.heap, one).skipped == [] and apply(edit m.heap, another).skipped == another
  expect apply(edit other, another).skipped == [] and apply(edit other, one).skipped == []
  expect m.heap.facts() == [m.analysis, m.coupon, m.coated] and other.facts() == m.heap.facts()
}

test "entries are judged against the heap as it was, and a repeated one counts once" {
  var m = Mount.new()
  mistyped: Entry = :strike(m.tested, [m.rig])
  notice: List<Entry> = [
    :retire(m.tested),
    :withdraw(m.coupon),
    mistyped,
    :withdraw(m.rig),
    :strike(m.tested, [m.rig, m.coupon]),
  ]

  impact = apply(edit m.heap, notice + notice)
  expect impact.removed == [m.coupon, m.rig, m.tested, m.coated, m.airworthy]
  expect impact.skipped == [mistyped]
  both = [m.rig, m.coupon]
  expect impact.claims[0]
    == fell(m.tested, [Loss { premises: both, was_struck: true, removed: both }])
  expect apply(edit m.heap, notice + notice).skipped == notice
  expect apply(edit m.heap, []) == Impact { removed: [], claims: [], skipped: [] }
  expect m.heap.size() == 2
}

test "an entry about what fell doesn't touch the facts that took its memory" {
  var heap = FactHeap<Text>.new()
  old_report = heap.add_evidence("report")
  old_claim = heap.add_claim("safe", [old_report])
  _ = heap.withdraw([old_report])

  // Slots are reused last first, so it takes two rounds for each to get the kind that it had.
  _ = heap.withdraw([heap.add_evidence("a"), heap.add_evidence("b")])
  report = heap.add_evidence("report")
  safe = heap.add_claim("safe", [report])

  notice: List<Entry> = [
    :withdraw(old_report),
    :retire(old_claim),
    :strike(old_claim, [report]),
    :strike(safe, [old_report]),
  ]

  expect apply(edit heap, notice).skipped == notice and heap.facts() == [report, safe]
}

test "a notice that mistakes a fact's kind is refused whole, even if that fact is gone" {
  var m = Mount.new()
  if each(false, true) { _ = m.heap.withdraw([m.coupon]) }
  before = m.heap.facts()

  rig: Entry = :withdraw(m.rig)
  expect_refusal(edit m.heap, [rig, :retire(m.coupon)], :not_a_claim(m.coupon))
  expect_refusal(edit m.heap, [rig, :strike(m.coupon, [m.rig])], :not_a_claim(m.coupon))
  expect_refusal(edit m.heap, [rig, :withdraw(m.tested)], :not_evidence(m.tested))
  expect_refusal(edit m.heap, [rig, :strike(m.tested, []), :retire(m.rig)], :no_premises)
  expect m.heap.facts() == before and m.heap.has(m.rig)
}

test "a notice about a fact that this heap never had is refused whole" {
  var heap = FactHeap<Text>.new()
  a = heap.add_evidence("a")
  m = Mount.new()
  expect_refusal(edit heap, [:withdraw(a), :withdraw(m.coupon)], :gone(m.coupon))
  expect_refusal(edit heap, [:withdraw(a), :retire(m.tested)], :gone(m.tested))
  expect heap.facts() == [a]
}
