import support { FactHeap }
import ./helpers { removed_by }

test "claims fall with their evidence, and the rest are left" {
  var heap = FactHeap<Text>.new()
  a = heap.add_evidence("a")
  b = heap.add_evidence("b")
  on_a = heap.add_claim("on a", [a])
  on_b = heap.add_claim("on b", [b])
  on_both = heap.add_claim("on both", [on_a, on_b])

  fallen = heap.withdraw([a])
  expect fallen.map(each_one => each_one.fact) == [a, on_a, on_both]
  expect fallen.map(each_one => each_one.value) == ["a", "on a", "on both"]
  expect heap.facts() == [b, on_b] and heap.get(on_a) is none
  expect heap.justifications(on_both) is none
}

test "another complete justification rescues a claim and what rests on it" {
  var heap = FactHeap<Text>.new()
  a = heap.add_evidence("a")
  safe = heap.add_claim("safe", [a])
  _ = heap.add_claim("approved", [safe])
  b = heap.add_evidence("b")
  analysis = heap.add_claim("analysis", [b])
  heap.justify(safe, [analysis])

  expect removed_by(edit heap, a) == "a"
  expect heap.justifications(safe) == [[analysis]]
  expect removed_by(edit heap, b) == "b analysis safe approved"
}

test "justifications that each miss a premise don't add up to one" {
  var heap = FactHeap<Text>.new()
  [a, b, c, d] = ["a", "b", "c", "d"].map(name => heap.add_evidence(name)) else panic("four")
  safe = heap.add_claim("safe", [a, b])
  heap.justify(safe, [c, d])
  expect removed_by(edit heap, c) == "c"
  expect removed_by(edit heap, b) == "b safe"
}

test "claims that only justify one another all fall" {
  var heap = FactHeap<Text>.new()
  report = heap.add_evidence("report")
  bystander = heap.add_evidence("bystander")
  x = heap.add_claim("x", [report])
  y = heap.add_claim("y", [x])
  z = heap.add_claim("z", [y, bystander])
  heap.justify(x, [z, bystander])
  heap.justify(y, [y])
  expect removed_by(edit heap, report) == "report x y z"
}

test "a circle with another way in survives until that goes too" {
  var heap = FactHeap<Text>.new()
  a = heap.add_evidence("a")
  b = heap.add_evidence("b")
  x = heap.add_claim("x", [a])
  y = heap.add_claim("y", [x])
  heap.justify(x, [y])
  heap.justify(y, [b])

  (first, second) = each((a, b), (b, a))
  expect heap.withdraw([first]).size == 1
  expect heap.withdraw([second]).size == 3
}

test "evidence that's named twice is withdrawn once, and none changes nothing" {
  var heap = FactHeap<Text>.new()
  a = heap.add_evidence("a")
  b = heap.add_evidence("b")
  _ = heap.add_claim("twice", [a, a])
  expect heap.withdraw([]).is_empty()
  expect heap.withdraw([b, a, b]).map(fallen => fallen.value) == ["b", "a", "twice"]
}

test "two withdrawals that share a report leave the same survivors in either order" {
  var heap = FactHeap<Text>.new()
  [a, b, c, d] = ["a", "b", "c", "d"].map(name => heap.add_evidence(name)) else panic("four")
  _ = heap.add_claim("on b", [b])
  _ = heap.add_claim("on c", [c])

  (first, second) = each(([a, b], [a, c]), ([a, c], [a, b]))
  expect heap.withdraw(first).size == 3 and heap.withdraw(second).size == 2
  expect heap.facts() == [d]
}

test "a withdrawal that names a claim, even one that has fallen, withdraws nothing" {
  var heap = FactHeap<Text>.new()
  a = heap.add_evidence("a")
  b = heap.add_evidence("b")
  safe = heap.add_claim("safe", [a])
  light = heap.add_claim("light", [b])
  _ = heap.withdraw([b])
  expect heap.withdraw([a, safe]) fails :not_evidence(safe)
  expect heap.withdraw([a, light]) fails :gone(light)
  expect heap.facts() == [a, safe]
}

test "a withdrawal that names evidence which this heap never had withdraws nothing" {
  var heap = FactHeap<Text>.new(), other = FactHeap<Text>.new()
  a = heap.add_evidence("a")
  _ = other.add_evidence("x")
  stranger = other.add_evidence("y")
  expect heap.withdraw([a, stranger]) fails :gone(stranger)
  expect heap.facts() == [a]
}

test "another heap's evidence that has a claim's position doesn't make the order matter" {
  var heap = FactHeap<Text>.new(), other = FactHeap<Text>.new()
  a = heap.add_evidence("a")
  _ = heap.add_claim("safe", [a])
  b = heap.add_evidence("b")
  _ = other.add_evidence("x")
  stranger = other.add_evidence("y")

  (first, second) = each(([a, a], [stranger, b]), ([stranger, b], [a, a]))
  expect heap.withdraw(first).size + heap.withdraw(second).size == 3
}

test "what fell can't be used again, even once its memory has been" {
  var heap = FactHeap<Text>.new()
  old_report = heap.add_evidence("report")
  old_claim = heap.add_claim("safe", [old_report])
  _ = heap.withdraw([old_report])
  report = heap.add_evidence("report")
  safe = heap.add_claim("safe", [report])

  expect not heap.has(old_report) and not heap.has(old_claim)
  expect heap.add_claim("light", [report, old_report]) fails :gone(old_report)
  expect heap.justify(safe, [old_claim]) fails :gone(old_claim)
  expect heap.justify(old_claim, [report]) fails :gone(old_claim)
  expect heap.withdraw([old_claim]) fails :gone(old_claim)
  expect heap.withdraw([old_report]).is_empty() and heap.has(report) and heap.has(safe)
}
