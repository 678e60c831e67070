import support { Fact, FactHeap }

// The heap of seven facts that most tests of notices and choices start from.
pub data Mount {
  heap: FactHeap<Text>,
  rig: Fact,
  analysis: Fact,
  coupon: Fact,
  lasts: Fact,
  coated: Fact,
  tested: Fact,
  airworthy: Fact,
}

pub fn Mount.new() -> Mount {
  var heap = FactHeap<Text>.new()
  rig = heap.add_evidence("rig")
  analysis = heap.add_evidence("analysis")
  coupon = heap.add_evidence("coupon")
  lasts = heap.add_claim("lasts", [rig])
  heap.justify(lasts, [analysis])
  coated = heap.add_claim("coated", [coupon])
  heap.justify(coated, [rig])
  tested = heap.add_claim("tested", [rig, coupon])
  airworthy = heap.add_claim("airworthy", [lasts, coated])
  Mount { heap, rig, analysis, coupon, lasts, coated, tested, airworthy }
}
