test "a new heap is empty, and an empty withdrawal or notice does nothing to it" {
  var heap = FactHeap<Text>.new()
  expect heap.size() == 0 and heap.facts() == []
  expect heap.withdraw([]).is_empty()

  nothing = Impact { removed: [], claims: [], skipped: [] }
  expect heap.preview([]) == nothing and heap.apply([]).impact == nothing
}

test "evidence is found by its handle, and can be edited in place" {
  var heap = FactHeap<Text>.new()
  fatigue = heap.add_evidence("fatigue test")
  salt = heap.add_evidence("salt spray test")
  if edit heap.get(salt) is some(title) { title.add(", signed") }
  expect heap.get(fatigue) == "fatigue test" and heap.get(salt) == "salt spray test, signed"
  expect heap.has(salt) and heap.size() == 2 and heap.facts() == [fatigue, salt]
}

test "a heap with no room for a fact refuses it" {
  var heap = FactHeap<Int> { values: Slots.new(1), network: Network.new(9) }
  report = heap.add_evidence(1)
  expect heap.add_evidence(2) fails :full
  expect heap.add_claim(2, [report]) fails :full
  expect heap.size() == 1
}

test "a claim keeps each justification as it was given" {
  var heap = FactHeap<Text>.new()
  a = heap.add_evidence("a")
  b = heap.add_evidence("b")
  safe = heap.add_claim("safe", [b, a, b])
  heap.justify(safe, [safe, a])
  expect heap.justifications(safe) == [[b, a, b], [safe, a]]
  expect heap.justifications(a) == []
  expect heap.is_evidence(a) and not heap.is_evidence(safe)
}

test "a justification needs a premise, and a claim to justify" {
  var heap = FactHeap<Text>.new()
  report = heap.add_evidence("report")
  safe = heap.add_claim("safe", [report])
  expect heap.add_claim("obvious", []) fails :no_premises
  expect heap.justify(safe, []) fails :no_premises
  expect heap.justify(report, [safe]) fails :not_a_claim(report)
  expect heap.size() == 2 and heap.justifications(safe) == [[report]]
}

test "a heap with no room for a justification's premises refuses all of it" {
  var heap = FactHeap<Text> { values: Slots.new(9), network: Network.new(3) }
  report = heap.add_evidence("report")
  safe = heap.add_claim("safe", [report, report])
  expect heap.add_claim("light", [report, safe]) fails :full
  expect heap.justify(safe, [report, safe]) fails :full
  heap.justify(safe, [report])
  expect heap.size() == 2 and heap.justifications(safe) == [[report, report], [report]]
}

test "a refusal says which fact it's about" {
  var heap = FactHeap<Text>.new()
  report = heap.add_evidence("report")
  safe = heap.add_claim("safe", [report])
  expect "{Refusal.gone(report)}" == "fact 0.0 no longer stands"
  expect "{Refusal.not_a_claim(report)}".starts_with("fact 0.0 is evidence")
  expect "{Refusal.not_evidence(safe)}".starts_with("fact 1.0 is a claim")
  expect "{Refusal.no_such_justification(safe)}".starts_with("fact 1.0 has no justification with")
  expect "{Refusal.circular(safe)}".starts_with("fact 1.0 would be beneath itself")
}

test "a refusal that's about no fact gives the rule" {
  expect "{Refusal.no_premises}" == "a justification needs at least one premise"
  expect "{Refusal.full}" == "the heap can't hold more than 4294967295 facts, or as many premises"
}
