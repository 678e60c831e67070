import support { FactHeap }
import ./helpers { outline }

test "a tree lists premises in order, and unfolds a shared claim once" {
  var heap = FactHeap<Text>.new()
  a = heap.add_evidence("a")
  b = heap.add_evidence("b")
  base = heap.add_claim("base", [b, a])
  side = heap.add_claim("side", [base])
  top = heap.add_claim("top", [side, a, base])
  expect outline(heap, top) == [
    (0, "top", :premises),
    (1, "side", :premises),
    (2, "base", :premises),
    (3, "b", :evidence),
    (3, "a", :evidence),
    (1, "a", :evidence),
    (1, "base", :shown_above),
  ]

  expect outline(heap, a) == [(0, "a", :evidence)]
}

test "a rescued claim's tree takes the way out of a circle, and a fallen one has no tree" {
  var heap = FactHeap<Text>.new()
  a = heap.add_evidence("a")
  b = heap.add_evidence("b")
  x = heap.add_claim("x", [a])
  y = heap.add_claim("y", [x])
  heap.justify(y, [b])
  heap.justify(y, [x])
  heap.justify(x, [y])

  _ = heap.withdraw([a])
  expect outline(heap, x) == [(0, "x", :premises), (1, "y", :premises), (2, "b", :evidence)]
  _ = heap.withdraw([b])
  expect heap.supporting_tree(x) is none
}

test "a tree with 2^100 paths has only a row for each premise" {
  var heap = FactHeap<Text>.new()
  var top = heap.add_evidence("report")
  for _ in 0..100 { top = heap.add_claim("claim", [top, top]) }
  expect outline(heap, top).size == 201
}
