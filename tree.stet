// Unfolds a fact's supports into a tree.
part of network

pub type Basis = evidence | premises | shown_above

// Calls visit with the position, depth and basis of each row, parents first. A claim is unfolded
// only once, since a tree in which claims share premises can be exponentially larger than the heap.
pub fn Network.walk_tree(self, root: Fact, visit: fn(u32, Size, Basis)) {
  var unfolded = Set<NodeId>()

  // Each claim on the way down from the root has an entry here, which is its next premise to show.
  var path = List<PremiseId>()
  var node = NodeId(root.position)
  loop {
    if node.support == no_justification {
      visit(u32(node), path.size, :evidence)
    } else if unfolded.add(node) {
      visit(u32(node), path.size, :premises)
      path.push(node.support.first_premise)
    } else {
      visit(u32(node), path.size, :shown_above)
    }

    while path.last() == no_premise { _ = path.pop() }
    premise = path.pop() else return
    path.push(premise.next_premise)
    node = premise.fact
  }
}
