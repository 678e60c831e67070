// Says what holds while a tree is unfolded.
part of network

// Whether the row is one of the claims on the walk's path, so that more rows may go beneath it.
spec fn is_open(rows: [TreeRow], at: Int, levels: Int) -> Bool {
  0 <= at < rows.size
    and rows[at].depth < levels
    and (at == rows.size - 1 or is_beneath(rows, at, rows.size - 1))
}

// The rows are a sound tree so far, and the path has the premises that they still owe.
spec fn Network.is_walking(self, root: Fact, walk: Walk) -> Bool {
  Walk { rows, unfolded, path } = walk

  rows_stand = every at, row in rows {
    @has(row.fact)
      and (row.basis == :evidence) == @has_evidence(row.fact)
      and if row.basis == :shown_above { unfolds(rows[..at], row.fact) }
  }

  remembers_unfolded = every node: NodeId {
    unfolded.has(node) == (Int(node) < @nodes.size and unfolds(rows, @handles[Int(node)]))
  }

  follows_supports = every id in path { id == no_premise or @is_support_premise(id) }

  is_outline(root, rows)
    and has_no_circle(rows)
    and rows_stand
    and remembers_unfolded
    and follows_supports
    and path.size <= rows[rows.size - 1].depth + Int(rows[rows.size - 1].basis == :premises)
    and @owes_path(rows, path)
    and @descends(rows, path)
}

// A claim's children so far and those that it's still owed are the premises of its support.
spec fn Network.owes_path(self, rows: [TreeRow], path: [PremiseId]) -> Bool {
  every at, row in rows {
    if row.basis == :premises {
      owed = if is_open(rows, at, path.size) { @rest(path[row.depth]) } else { [] }
      children(rows, at) + owed == @support_of(row.fact)
    }
  }
}

// The ranks never rise along the path, which is why no fact can come beneath itself.
spec fn Network.descends(self, rows: [TreeRow], path: [PremiseId]) -> Bool {
  every at, row in rows {
    every level, id in path {
      if is_open(rows, at, path.size) and level >= row.depth and @holds_premise(id) {
        @nodes[@user_of(id)].rank <= @rank_of(row.fact)
      }
    }
  }
}

spec fn Network.steps_left(self, path: [PremiseId]) -> Int { path.sum(id => @rest(id).size + 1) }

// What a new last row changes about the rows before it.
proof fn one_more_row(rows: [TreeRow], row: TreeRow) {
  spec longer = rows + [row]
  claim every at in 0..rows.size {
    every above in 0..at { is_beneath(longer, above, at) == is_beneath(rows, above, at) }
  }

  claim every at in 0..rows.size {
    is_beneath(longer, at, rows.size) == is_open(rows, at, row.depth)
  }

  claim every at in 0..rows.size {
    is_child = is_open(rows, at, row.depth) and row.depth == rows[at].depth + 1
    children(longer, at) == children(rows, at) + if is_child { [row.fact] } else { [] }
  }

  claim children(longer, rows.size) == []
}

// A walk that owes nothing has made a sound tree.
proof fn finished_walk_is_sound(network: Network, root: Fact, walk: Walk, record: Ledger) {
  require network.is_settled() and network.is_walking(root, walk) and walk.path.is_empty()
  require network.follows(record)
  claim is_sound_tree(record, root, walk.rows)

  // The children of each claim are all of its support, which is a justification that was given.
  prove every at, row in walk.rows {
    if row.basis == :premises {
      network.holds(Rule { conclusion: row.fact, premises: children(walk.rows, at) })
    }
  }
}
