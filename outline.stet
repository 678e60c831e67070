// A supporting tree, as the rows of an outline, and what makes one sound.

import ./ledger { Ledger, Rule }
import ./slots { Fact }

pub data TreeRow { fact: Fact, depth: Size, basis: Basis }

pub type Basis = evidence | premises | shown_above

// The rows show how to build up the root from the ledger's evidence, by its justifications.
pub spec fn is_sound_tree(record: Ledger, root: Fact, rows: [TreeRow]) -> Bool {
  each_row_is_supported = every at, row in rows {
    match row.basis {
      :evidence => record.evidence.has(row.fact)
      :premises => record.rules.has(Rule { conclusion: row.fact, premises: children(rows, at) })
      :shown_above => unfolds(rows[..at], row.fact)
    }
  }

  is_outline(root, rows) and each_row_is_supported and has_no_circle(rows)
}

// There's one root, only a row that's unfolded has rows beneath it, and none is unfolded twice.
pub spec fn is_outline(root: Fact, rows: [TreeRow]) -> Bool {
  starts_at_root = rows.size > 0 and rows[0].fact == root and rows[0].depth == 0

  is_nested = every at in 1..rows.size {
    1 <= rows[at].depth <= rows[at - 1].depth + Int(rows[at - 1].basis == :premises)
  }

  unfolds_once = every at, row in rows {
    if row.basis == :premises { not unfolds(rows[..at], row.fact) }
  }

  starts_at_root and is_nested and unfolds_once
}

pub spec fn unfolds(rows: [TreeRow], fact: Fact) -> Bool {
  any row in rows { row.fact == fact and row.basis == :premises }
}

// No fact appears beneath itself. So the tree that a `shown_above` row points to has ended by then.
pub spec fn has_no_circle(rows: [TreeRow]) -> Bool {
  every at in 0..rows.size {
    every above in 0..at {
      if is_beneath(rows, above, at) { rows[above].fact != rows[at].fact }
    }
  }
}

// Whether the row at `at` is somewhere in the subtree of the one at `above`.
pub spec fn is_beneath(rows: [TreeRow], above: Int, at: Int) -> Bool {
  0 <= above < at < rows.size
    and every later in above + 1..at + 1 { rows[later].depth > rows[above].depth }
}

// The facts that are one level beneath a row, in order.
pub spec fn children(rows: [TreeRow], parent: Int) -> [Fact] {
  last = rows.size - 1
  if parent < 0 or last <= parent { return [] }
  is_child = is_beneath(rows, parent, last) and rows[last].depth == rows[parent].depth + 1
  children(rows[..last], parent) + if is_child { [rows[last].fact] } else { [] }
}
