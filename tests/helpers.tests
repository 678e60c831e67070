// Short ways to read a heap, and to write the impact that a test expects.
import support { Basis, ClaimChange, Fact, FactHeap, Loss, Move }

// The depth, the value and the basis of each row in a fact's tree.
pub fn outline(heap: FactHeap<Text>, fact: Fact) -> List<(Int, Text, Basis)> {
  rows = heap.supporting_tree(fact) else []
  rows.map(row => (row.depth, heap.get(row.fact) else "?", row.basis))
}

// Just the values, with a space between them.
pub fn rows(heap: FactHeap<Text>, fact: Fact) -> Text {
  outline(heap, fact).map(((_, value, _)) => value).join(" ")
}

// Withdraws the evidence, and returns the values that it hands back, with a space between them.
pub fn removed_by(edit heap: FactHeap<Text>, evidence: Fact) -> Text {
  heap.withdraw([evidence]).map(one => one.value).join(" ")
}

pub fn struck(premises: [Fact]) -> Loss { Loss { premises, was_struck: true, removed: [] } }

pub fn broken(premises: [Fact], removed: [Fact]) -> Loss {
  Loss { premises, was_struck: false, removed }
}

pub fn fell(fact: Fact, lost: [Loss]) -> ClaimChange {
  ClaimChange { fact, fell: true, lost, moved: none }
}

pub fn stayed(fact: Fact, lost: [Loss]) -> ClaimChange {
  ClaimChange { fact, fell: false, lost, moved: none }
}

pub fn moved(fact: Fact, lost: [Loss], before: [Fact], after: [Fact]) -> ClaimChange {
  ClaimChange { fact, fell: false, lost, moved: Move { before, after } }
}
