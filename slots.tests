test "a removed fact's handle doesn't find the fact that takes its position" {
  var slots = Slots<Text>.new(max_count)
  first = slots.add("first", is_evidence: true)
  expect slots.remove(first.position) == "first"
  expect slots.get(first) is none and slots.facts() == []

  second = slots.add("second", is_evidence: true)
  expect second.position == first.position
  expect slots.get(first) is none and slots.get(second) == "second"
  expect slots.facts() == [second] and slots.size == 1
}

test "a removal makes room" {
  var slots = Slots<Int>.new(1)
  only = slots.add(7, is_evidence: true)
  expect not slots.has_room()
  _ = slots.remove(only.position)
  expect slots.has_room()
}

test "a slot is retired before its generation can start over" {
  var slots = Slots<Int>.new(max_count)
  _ = slots.add(1, is_evidence: true)
  slots.slots[0].generation = last_generation - 1
  _ = slots.remove(0)
  expect slots.add(2, is_evidence: true).position == 1
}
