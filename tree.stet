// Unfolds a fact's supports into a tree.
part of network

type Walk {
  rows: List<TreeRow> = [],
  unfolded: Set<NodeId> = Set(),

  // Each claim on the way down from the root has an entry here, which is its next premise to show.
  path: List<PremiseId> = [],
}

// Returns the rows, parents first. A claim is unfolded only once, since a tree in which claims
// share premises can be exponentially larger than the heap.
pub fn Network.tree_of<T: Owned>(self, root: Fact, values: Slots<T>) -> List<TreeRow> {
  var walk = Walk {}
  @show(edit walk, root)
  while walk.path.pop() is some(premise) {
    if premise == no_premise { continue }
    walk.path.push(premise.next_premise)
    @show(edit walk, values.fact_at(u32(premise.fact)))
  }

  walk.rows
}

// Adds a row beneath the last claim on the path.
fn Network.show(self, edit walk: Walk, fact: Fact) {
  node = NodeId(fact.position)
  basis: Basis = if node.support == no_justification {
    :evidence
  } else if walk.unfolded.add(node) {
    :premises
  } else {
    :shown_above
  }

  walk.rows.push(TreeRow { fact, depth: walk.path.size, basis })
  if basis == :premises { walk.path.push(node.support.first_premise) }
}
