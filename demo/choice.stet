// Chooses what a claim's tree shows. This is the README's example of a choice.
import support { Fact, FactHeap }

fn print_tree(heap: FactHeap<Text>, root: Fact) {
  for row in heap.supporting_tree(root) else [] {
    Console.print("{"  ".repeat(row.depth)}{heap.get(row.fact) else ""}")
  }
}

fn main() {
  var heap = FactHeap<Text>.new()
  analysis = heap.add_evidence("analysis")
  lasts = heap.add_claim("lasts", [analysis])
  airworthy = heap.add_claim("airworthy", [lasts])
  rig = heap.add_evidence("rig")
  tested = heap.add_claim("tested", [rig])
  heap.justify(lasts, [tested])

  // The authority would rather see the test.
  heap.choose(lasts, [tested])
  print_tree(heap, airworthy)

  heap.justify(tested, [airworthy])
  heap.choose(tested, [airworthy]) catch :circular(_) { Console.print("refused: a circle") }

  // The chosen premise falls, so the choice ends, and the spare takes over.
  _ = heap.withdraw([rig])
  print_tree(heap, airworthy)
}
