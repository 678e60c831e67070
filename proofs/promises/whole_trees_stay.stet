// Proves that a claim stays on its support, chosen or not, for as long as its tree is whole.
part of network

// Every fact and every justification that the root's tree used is still there.
pub spec fn keeps_tree_whole(before: Network, after: Network, root: Fact) -> Bool {
  every fact: Fact {
    if before.tree_has(root, fact) {
      after.has(fact)
        and (before.has_evidence(fact)
          or after.holds(Rule { conclusion: fact, premises: before.support_of(fact) }))
    }
  }
}

pub spec fn moves_only_broken_trees(before: Network, after: Network) -> Bool {
  every root: Fact {
    if before.has(root) and keeps_tree_whole(before, after, root) {
      after.support_of(root) == before.support_of(root)
    }
  }
}

proof fn whole_trees_stay(before: Network, decided: Network, after: Network) {
  require lies_between(before, decided, after)
  claim moves_only_broken_trees(before, after)

  prove every root: Fact {
    if before.has(root) and keeps_tree_whole(before, after, root) {
      after.support_of(root) == before.support_of(root)
    }
  } by {
    whole_tree_is_left_alone(before, decided, after, root)
  }
}

// Suspicion only climbs from premises, so it can't enter a tree that has lost nothing.
proof fn whole_tree_is_left_alone(before: Network, decided: Network, after: Network, root: Fact) {
  require lies_between(before, decided, after)
  require before.has(root) and keeps_tree_whole(before, after, root)
  decreases before.rank_of(root) - evidence_rank
  claim not decided.suspects.has(NodeId(root.position))
  claim decided.nodes[root.position].support == before.nodes[root.position].support

  tree_has_root(before, root)
  if not before.has_evidence(root) {
    support = before.nodes[root.position].support
    support_ranks_lower(before, root)
    premises_match_rule(before, support)
    prove every premise in before.support_of(root) {
      not decided.suspects.has(NodeId(premise.position))
    } by {
      prove every fact: Fact {
        if before.tree_has(premise, fact) { before.tree_has(root, fact) }
      } by {
        tree_has_subtree(before, root, premise, fact)
      }

      whole_tree_is_left_alone(before, decided, after, premise)
    }

    prove not decided.is_shaken(support)
  }
}
