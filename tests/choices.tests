import support { Fact, FactHeap, Move, Refusal, TreeRow }
import ./helpers { broken, moved, removed_by, rows, stayed, struck }
import ./mount { Mount }

// The writer has chosen to show that lasts was tested, and there's a new report to replace the rig.
data Retest {
  heap: FactHeap<Text>,
  analysis: Fact,
  rig: Fact,
  lasts: Fact,
  tested: Fact,
  rig2: Fact,
  retested: Fact,
}

fn Retest.new() -> Retest {
  var heap = FactHeap<Text>.new()
  analysis = heap.add_evidence("analysis")
  rig = heap.add_evidence("rig")
  lasts = heap.add_claim("lasts", [analysis])
  tested = heap.add_claim("tested", [rig])
  heap.justify(lasts, [tested])
  rig2 = heap.add_evidence("rig2")
  retested = heap.add_claim("retested", [rig2])
  heap.justify(tested, [retested])
  heap.choose(lasts, [tested])
  Retest { heap, analysis, rig, lasts, tested, rig2, retested }
}

fn everything(heap: FactHeap<Text>) -> List<(List<TreeRow>?, List<List<Fact>>?)> {
  heap.facts().map(fact => (heap.supporting_tree(fact), heap.justifications(fact)))
}

fn expect_refusal(edit heap: FactHeap<Text>, fact: Fact, premises: [Fact], why: Refusal) {
  before = everything(heap)
  expect heap.choose(fact, premises) fails why
  expect everything(heap) == before
}

test "a choice shows in every tree that unfolds the claim, and can be repeated or changed" {
  var m = Mount.new()
  m.heap.choose(m.lasts, [m.analysis])
  expect rows(m.heap, m.airworthy) == "airworthy lasts analysis coated coupon"
  expect m.heap.justifications(m.lasts) == [[m.analysis], [m.rig]] and m.heap.size() == 7

  before = everything(m.heap)
  m.heap.choose(m.lasts, [m.analysis])
  expect everything(m.heap) == before

  m.heap.choose(m.lasts, [m.rig])
  expect rows(m.heap, m.lasts) == "lasts rig"
  expect rows(m.heap, m.airworthy) == "airworthy lasts rig coated coupon"
}

test "an impact's move starts from the chosen premises" {
  var m = Mount.new()
  m.heap.choose(m.lasts, [m.analysis])
  foretold = m.heap.preview([:withdraw(m.rig)]).claims.filter(change => change.fact == m.lasts)
  expect foretold == [stayed(m.lasts, [broken([m.rig], [m.rig])])]

  impact = m.heap.apply([:withdraw(m.analysis)]).impact
  chosen = broken([m.analysis], [m.analysis])
  expect impact.removed == [m.analysis]
  expect impact.claims == [moved(m.lasts, [chosen], [m.analysis], [m.rig])]
}

test "a newer claim can be chosen, and is shown until it falls" {
  var m = Mount.new()
  m.heap.justify(m.lasts, [m.tested])
  m.heap.choose(m.lasts, [m.tested])
  expect rows(m.heap, m.lasts) == "lasts tested rig coupon"
  expect removed_by(edit m.heap, m.analysis) == "analysis"
  expect rows(m.heap, m.lasts) == "lasts tested rig coupon"
  expect removed_by(edit m.heap, m.coupon) == "coupon tested"
  expect rows(m.heap, m.airworthy) == "airworthy lasts rig coated rig"
}

test "a choice outlasts additions, other choices and withdrawals outside its tree" {
  var m = Mount.new()
  m.heap.choose(m.lasts, [m.analysis])
  m.heap.justify(m.lasts, [m.heap.add_evidence("flight")])
  m.heap.choose(m.coated, [m.rig])
  expect removed_by(edit m.heap, m.coupon) == "coupon tested"
  expect rows(m.heap, m.airworthy) == "airworthy lasts analysis coated rig"
}

test "a refused choice says why, and changes nothing" {
  var m = Mount.new()
  expect_refusal(edit m.heap, m.tested, [m.coupon, m.rig], :no_such_justification(m.tested))
  expect_refusal(edit m.heap, m.lasts, [m.coupon], :no_such_justification(m.lasts))
  expect_refusal(edit m.heap, m.lasts, [], :no_premises)
  expect_refusal(edit m.heap, m.analysis, [m.rig], :not_a_claim(m.analysis))

  _ = m.heap.withdraw([m.rig])
  expect_refusal(edit m.heap, m.lasts, [m.rig], :no_such_justification(m.lasts))
  expect_refusal(edit m.heap, m.tested, [m.rig, m.coupon], :gone(m.tested))

  // These have several faults.
  expect_refusal(edit m.heap, m.rig, [], :not_a_claim(m.rig))
  expect_refusal(edit m.heap, m.tested, [], :gone(m.tested))
  expect_refusal(edit m.heap, m.lasts, [m.airworthy], :no_such_justification(m.lasts))
}

test "a justification that was given twice keeps both copies, and a strike takes both" {
  var heap = FactHeap<Text>.new()
  [x, y, z] = ["x", "y", "z"].map(name => heap.add_evidence(name)) else panic("there are three")
  c = heap.add_claim("c", [z])
  for _ in 0..2 { heap.justify(c, [x, y]) }
  for _ in 0..2 {
    heap.choose(c, [x, y])
    expect heap.justifications(c) == [[x, y], [x, y], [z]]
  }

  expect heap.apply([:strike(c, [x, y])]).impact.claims
    == [moved(c, [struck([x, y]), struck([x, y])], [x, y], [z])]
}

test "a choice that would put a claim beneath itself is refused, until the way is cleared" {
  var m = Mount.new()
  m.heap.justify(m.lasts, [m.rig, m.lasts])
  m.heap.justify(m.lasts, [m.tested, m.airworthy])
  m.heap.justify(m.airworthy, [m.tested])
  expect_refusal(edit m.heap, m.lasts, [m.rig, m.lasts], :circular(m.lasts))
  expect_refusal(edit m.heap, m.lasts, [m.tested, m.airworthy], :circular(m.lasts))

  // Now airworthy only uses lasts in a spare, which can't be chosen in its turn.
  m.heap.choose(m.airworthy, [m.tested])
  m.heap.choose(m.lasts, [m.tested, m.airworthy])
  expect rows(m.heap, m.lasts) == "lasts tested rig coupon airworthy tested"
  expect_refusal(edit m.heap, m.airworthy, [m.lasts, m.coated], :circular(m.airworthy))
}

test "a circle still falls after a claim has chosen a newer one" {
  var heap = FactHeap<Text>.new()
  [a, b] = ["a", "b"].map(name => heap.add_evidence(name)) else panic("there are two")
  x = heap.add_claim("x", [a])
  top = heap.add_claim("top", [x])

  // The wider of x's uses and y's premises decides which of the two claims is reordered.
  is_wide_above = each(false, true)
  wide = heap.add_claim("wide", List.filled(9, if is_wide_above { top } else { b }))
  y = heap.add_claim("y", [if is_wide_above { b } else { wide }])
  heap.justify(x, [y])
  heap.justify(y, [x])
  heap.justify(y, [top])
  heap.choose(x, [y])
  expect removed_by(edit heap, a) == "a"
  expect heap.withdraw([b]).size == 5 and heap.size() == 0
}

test "a choice about what fell doesn't touch the facts that took its memory" {
  var heap = FactHeap<Text>.new()
  [a, b] = ["a", "b"].map(name => heap.add_evidence(name)) else panic("there are two")
  x = heap.add_claim("x", [a])
  _ = heap.withdraw([a])
  y = heap.add_claim("y", [b])
  heap.justify(y, [heap.add_evidence("c")])
  expect_refusal(edit heap, x, [b], :gone(x))
  expect_refusal(edit heap, y, [a], :no_such_justification(y))
}

test "a choice outlasts a loss deeper in its tree, and ends when it loses a premise" {
  var r = Retest.new()
  expect r.heap.preview([:withdraw(r.rig)]).claims
    == [moved(r.tested, [broken([r.rig], [r.rig])], [r.rig], [r.retested])]

  if each(false, true) {
    expect r.heap.apply([:strike(r.tested, [r.rig])]).fallen.is_empty()
  } else {
    expect removed_by(edit r.heap, r.rig) == "rig"
  }

  expect rows(r.heap, r.lasts) == "lasts tested retested rig2"
  impact = r.heap.apply([:withdraw(r.rig2)]).impact
  expect impact.removed == [r.rig2, r.retested, r.tested]
  expect impact.claims.first_where(change => change.fact == r.lasts)?.moved
    == Move { before: [r.tested], after: [r.analysis] }
}

test "a choice that leads into a circle ends, and doesn't come back" {
  var r = Retest.new()
  r.heap.justify(r.tested, [r.lasts])
  expect removed_by(edit r.heap, r.rig) == "rig"
  expect rows(r.heap, r.lasts) == "lasts tested retested rig2"
  expect removed_by(edit r.heap, r.rig2) == "rig2 retested"
  expect rows(r.heap, r.tested) == "tested lasts analysis"

  rig3 = r.heap.add_evidence("rig3")
  r.heap.justify(r.tested, [rig3])
  r.heap.choose(r.tested, [rig3])
  expect rows(r.heap, r.lasts) == "lasts analysis"
}

test "choosing what's already shown counts as a choice" {
  var heap = FactHeap<Text>.new()
  analysis = heap.add_evidence("analysis")
  rig = heap.add_evidence("rig")
  tested = heap.add_claim("tested", [rig])
  lasts = heap.add_claim("lasts", [tested])
  heap.justify(lasts, [analysis])
  heap.choose(lasts, [tested])
  heap.justify(tested, [heap.add_claim("retested", [heap.add_evidence("rig2")])])
  expect removed_by(edit heap, rig) == "rig"
  expect rows(heap, lasts) == "lasts tested retested rig2"
}

test "a choice that lost a premise ends before it can cost another claim its own" {
  var heap = FactHeap<Text>.new()
  [rig, analysis] = ["rig", "analysis"].map(name => heap.add_evidence(name)) else panic("two")
  tested = heap.add_claim("tested", [rig])
  lasts = heap.add_claim("lasts", [tested])
  measured = heap.add_claim("measured", [rig])
  strong = heap.add_claim("strong", [measured])
  heap.choose(lasts, [tested])
  heap.choose(strong, [measured])
  for conclusion in [lasts, strong] { heap.justify(conclusion, [analysis]) }
  heap.justify(tested, [strong])

  // Both choices are in doubt, and lasts is the lower, but only strong's is lost.
  expect removed_by(edit heap, rig) == "rig measured"
  expect rows(heap, lasts) == "lasts tested strong analysis"
}

test "a claim above a circle keeps its choice if one beneath it can give way" {
  var r = Retest.new()
  r.heap.justify(r.tested, [r.lasts])
  airworthy = r.heap.add_claim("airworthy", [r.rig, r.lasts])
  r.heap.justify(airworthy, [r.analysis])
  r.heap.justify(airworthy, [r.tested, r.lasts])
  r.heap.choose(airworthy, [r.tested, r.lasts])
  _ = r.heap.withdraw([r.rig, r.rig2])
  expect rows(r.heap, airworthy) == "airworthy tested lasts analysis lasts"
}

test "neither a preview of losing the chosen premise nor a refused choice ends a choice" {
  var r = Retest.new()
  impact = r.heap.preview([:retire(r.tested)])
  expect impact.removed == [r.tested]
  expect impact.claims.filter(change => change.fact == r.lasts)
    == [moved(r.lasts, [broken([r.tested], [r.tested])], [r.tested], [r.analysis])]

  r.heap.justify(r.lasts, [r.lasts])
  expect_refusal(edit r.heap, r.lasts, [r.lasts], :circular(r.lasts))
  _ = r.heap.withdraw([r.rig])
  expect rows(r.heap, r.lasts) == "lasts tested retested rig2"
}

test "a choice that was struck doesn't come back when its justification is given again" {
  var r = Retest.new()
  expect r.heap.apply([:strike(r.lasts, [r.tested])]).impact.removed == []
  r.heap.justify(r.lasts, [r.tested])
  expect rows(r.heap, r.lasts) == "lasts analysis"
  expect r.heap.justifications(r.lasts) == [[r.analysis], [r.tested]]
}

test "a copy of a heap has its choices, and changes apart from it" {
  r = Retest.new()
  var other = copy r.heap
  _ = other.withdraw([r.rig])
  expect other.size() == 5 and rows(other, r.lasts) == "lasts tested retested rig2"
  expect r.heap.size() == 6 and rows(r.heap, r.lasts) == "lasts tested rig"
}

test "values that were changed in place are handed back, even after a rescue" {
  var r = Retest.new()
  if edit r.heap.get(r.rig) is some(value) { value.add(", signed") }
  if edit r.heap.get(r.tested) is some(value) { value.add(", checked") }
  expect r.heap.withdraw([r.rig]).map(one => one.value) == ["rig, signed"]
  expect r.heap.apply([:withdraw(r.rig2)]).fallen.map(one => one.value)
    == ["rig2", "retested", "tested, checked"]
}

test "the claim that gives way in a circle is the lowest in the tree, and not the first added" {
  var heap = FactHeap<Text>.new()
  rig = heap.add_evidence("rig")
  study1 = heap.add_evidence("study1")
  study2 = heap.add_evidence("study2")
  upper = heap.add_claim("upper", [study2])
  lower = heap.add_claim("lower", [study1])
  tested = heap.add_claim("tested", [rig])
  heap.justify(upper, [lower])
  heap.justify(lower, [tested])
  heap.justify(tested, [upper])
  heap.choose(upper, [lower])
  heap.choose(lower, [tested])

  expect heap.preview([:withdraw(rig)]).claims
    == [moved(tested, [broken([rig], [rig])], [rig], [upper]), moved(lower, [], [tested], [study1])]

  expect removed_by(edit heap, rig) == "rig"
  expect rows(heap, tested) == "tested upper lower study1"
}
