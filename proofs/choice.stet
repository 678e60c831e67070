// Says what a choice does, and how ranks tell whether one claim rests on another.
part of network

pub spec fn Network.any_tree_has(self, roots: [Fact], fact: Fact) -> Bool {
  any root in roots { @tree_has(root, fact) }
}

// No fact or justification has been gained or lost.
pub spec fn keeps_facts_and_rules(before: Network, after: Network) -> Bool {
  keeps_places = after.extent() == before.extent()
    and every position: u32 { after.is_occupied(position) == before.is_occupied(position) }

  keeps_facts = every fact: Fact {
    after.has(fact) == before.has(fact) and after.has_evidence(fact) == before.has_evidence(fact)
  }

  keeps_places and keeps_facts and every rule: Rule { after.holds(rule) == before.holds(rule) }
}

// Nothing but ranks has changed.
spec fn only_reranks(before: Network, after: Network) -> Bool {
  keeps_nodes = after.nodes.size == before.nodes.size and every at in 0..before.nodes.size {
    after.nodes[at] == Node { ..before.nodes[at], rank: after.nodes[at].rank }
  }

  keeps_nodes
    and identical(after, Network { ..before, nodes: after.nodes, last_rank: after.last_rank })
}

spec fn Network.outranks(self, fact: Fact, premises: [Fact]) -> Bool {
  every premise in premises { @rank_of(premise) < @rank_of(fact) }
}

spec fn Network.rests_on(self, node: NodeId, fact: Fact) -> Bool {
  Int(node) < @handles.size and @tree_has(@handles[Int(node)], fact)
}

spec fn Network.all_rest_on(self, nodes: Set<NodeId>, fact: Fact) -> Bool {
  every node in nodes { @rests_on(node, fact) }
}

spec fn Network.any_rests_on(self, nodes: Set<NodeId>, fact: Fact) -> Bool {
  any node in nodes { @rests_on(node, fact) }
}

// A claim rests on all that the premises of its support do.
proof fn user_rests_on_the_same(network: Network, id: PremiseId) {
  require network.is_support_premise(id)
  claim every fact: Fact {
    if network.rests_on(network.premises[id].fact, fact) {
      network.rests_on(network.user_of(id), fact)
    }
  }

  premises_match_rule(network, network.premises[id].justification)
  user = network.handles[Int(network.user_of(id))]
  premise = network.handles[Int(network.premises[id].fact)]
  prove every fact: Fact {
    if network.tree_has(premise, fact) { network.tree_has(user, fact) }
  } by {
    tree_has_subtree(network, user, premise, fact)
  }
}

// Ranks fall on the way down a tree, in any order that suits its supports.
proof fn lower_trees_lack(before: Network, after: Network, fact: Fact) {
  require after.is_settled() and only_reranks(before, after)
  claim every root: Fact {
    if after.has(root) and after.rank_of(root) < after.rank_of(fact) {
      not before.tree_has(root, fact)
    }
  }

  prove every root: Fact {
    every depth: Depth {
      if after.has(root) and after.rank_of(root) < after.rank_of(fact) {
        not before.tree_has_within(root, fact, depth.levels)
      }
    }
  } by {
    lower_tree_lacks(before, after, root, fact, depth.levels)
  }
}

proof fn lower_tree_lacks(before: Network, after: Network, root: Fact, fact: Fact, levels: Int) {
  require after.is_settled() and after.has(root) and after.rank_of(root) < after.rank_of(fact)
  require every other: Fact { before.support_of(other) == after.support_of(other) }
  decreases levels
  claim not before.tree_has_within(root, fact, levels)

  if levels > 0 and not after.has_evidence(root) {
    support_ranks_lower(after, root)
    prove every premise in after.support_of(root) {
      not before.tree_has_within(premise, fact, levels - 1)
    } by {
      lower_tree_lacks(before, after, premise, fact, levels - 1)
    }
  }
}
