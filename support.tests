test "evidence is found by its handle, and can be edited in place" {
  var heap = FactHeap<Text>.new()
  fatigue = heap.add_evidence("fatigue test")
  salt = heap.add_evidence("salt spray test")
  if edit heap.get(salt) is some(title) { title.add(", signed") }
  expect heap.get(fatigue) == "fatigue test" and heap.get(salt) == "salt spray test, signed"
  expect heap.has(salt) and heap.size() == 2 and heap.facts() == [fatigue, salt]
}

test "a heap with no room for a fact refuses it" {
  var heap = FactHeap<Int> { values: Slots.new(1) }
  _ = heap.add_evidence(1)
  expect heap.add_evidence(2) fails :full
  expect heap.size() == 1
}
