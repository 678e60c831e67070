// Unfolds a fact's supports into a tree.
part of network

type Walk {
  rows: List<TreeRow> = [],
  unfolded: Set<NodeId> = Set(),

  // Each claim on the way down from the root has an entry here, which is its next premise to show.
  path: List<PremiseId> = [],
}

// Returns the rows, parents first. A claim is unfolded only once, since a tree in which claims
// share premises can be exponentially larger than the heap.
pub fn Network.tree_of<T: Owned>(self, root: Fact, values: Slots<T>) -> List<TreeRow> {
  proved require @is_settled() and @matches(values) and @has(root)
  claim every record: Ledger {
    if @follows(record) { is_sound_tree(record, root, result) }
  }

  claim every row in result { @has(row.fact) }
  claim children(result, 0) == @support_of(root)
  claim every at, row in result {
    if row.basis == :premises { children(result, at) == @support_of(row.fact) }
  }

  claim never panics
  claim terminates

  var walk = Walk {}
  @show(edit walk, root)
  while not walk.path.is_empty() {
    invariant @is_walking(root, walk)
    decreases (@nodes.size - walk.unfolded.size, @steps_left(walk.path))

    proof node_set_fits(self, walk.unfolded)
    @advance(edit walk, proof_only(root), values)
  }

  prove every record: Ledger {
    if @follows(record) { is_sound_tree(record, root, walk.rows) }
  } by {
    finished_walk_is_sound(self, root, walk, record)
  }

  walk.rows
}

// Shows the next premise of the last claim on the path, or leaves that claim if it has no more.
fn Network.advance<T: Owned>(self, edit walk: Walk, root: ProofOnly<Fact>, values: Slots<T>) {
  proved require @is_settled()
    and @matches(values)
    and @is_walking(root, walk)
    and walk.path.size > 0
  claim @is_walking(root, walk)
  claim walk.unfolded.size > old walk.unfolded.size
    or (walk.unfolded.size == old walk.unfolded.size
      and @steps_left(walk.path) < @steps_left(old walk.path))
  claim never panics

  level = walk.path.size - 1
  premise = walk.path[level]
  if premise == no_premise {
    walk.path.truncate(level)
    return
  }

  walk.path[level] = premise.next_premise

  // The path is a premise shorter, and only grows again if a new claim is unfolded.
  prove @rest(@premises[premise].next_premise).size < @rest(premise).size
  prove @steps_left(walk.path) < @steps_left(old walk.path)
  @show(edit walk, values.fact_at(u32(premise.fact)))
  proof one_more_row(old walk.rows, walk.rows[walk.rows.size - 1])

  // The new row ranks below every claim on the path, and is the child that the last one was owed.
  prove every at, row in old walk.rows {
    if is_open(walk.rows, at, walk.path.size) {
      is_open(old walk.rows, at, level + 1)
        and @nodes[@premises[premise].fact].rank < @rank_of(row.fact)
    }
  }

  // If it's unfolded, its own premises come next.
  prove if walk.path.size > level + 1 {
    first = walk.path[level + 1]
    @is_support_premise(first) and @user_of(first) == @premises[premise].fact
  }

  // So the walk is still sound.
  prove has_no_circle(walk.rows) and @descends(walk.rows, walk.path)
  prove @owes_path(walk.rows, walk.path)
}

// Adds a row beneath the last claim on the path.
fn Network.show(self, edit walk: Walk, fact: Fact) {
  node = NodeId(fact.position)
  basis: Basis = if node.support == no_justification {
    :evidence
  } else if walk.unfolded.add(node) {
    :premises
  } else {
    :shown_above
  }

  walk.rows.push(TreeRow { fact, depth: walk.path.size, basis })
  if basis == :premises { walk.path.push(node.support.first_premise) }
}
