// Says what the cells stand for: facts, justifications, supports, choices and trees.
part of network

// The number of nodes, whether they're in use or not.
pub spec fn Network.extent(self) -> Int { @nodes.size }

spec fn Network.stands(self, node: NodeId) -> Bool {
  Int(node) < @nodes.size and not @nodes[node].is_suspect
}

spec fn Network.stands_below(self, node: NodeId, rank: Int) -> Bool {
  @stands(node) and @nodes[node].rank < rank
}

pub spec fn Network.is_occupied(self, position: u32) -> Bool { @stands(NodeId(position)) }

pub spec fn Network.has(self, fact: Fact) -> Bool {
  @is_occupied(fact.position) and @handles[fact.position] == fact
}

pub spec fn Network.has_evidence(self, fact: Fact) -> Bool {
  @has(fact) and @nodes[fact.position].support == no_justification
}

spec fn Network.rank_of(self, fact: Fact) -> Int {
  if fact.position < @nodes.size { @nodes[fact.position].rank } else { 0 }
}

// The slots hold a value for just the facts that stand.
pub spec fn Network.matches<T: Owned>(self, values: Slots<T>) -> Bool {
  same_positions = values.extent() == @extent()
    and every position: u32 { values.is_occupied(position) == @is_occupied(position) }
  same_facts = every fact: Fact { (values.get(fact) is not none) == @has(fact) }
  same_positions and same_facts
}

// The slots still have the node's fact, so they can give its handle.
spec fn Network.can_name<T: Owned>(self, node: NodeId, values: Slots<T>) -> Bool {
  Int(node) < @handles.size and values.get(@handles[Int(node)]) is not none
}

spec fn Network.can_name_premises<T: Owned>(self, values: Slots<T>) -> Bool {
  every id: PremiseId {
    if @holds_premise(id) { @can_name(@premises[id].fact, values) }
  }
}

spec fn Network.rule_of(self, id: JustificationId) -> Rule? {
  if not @holds_justification(id) { return none }
  Justification { conclusion, first_premise, .. } = @justifications[id]
  Rule { conclusion: @handles[Int(conclusion)], premises: @rest(first_premise) }
}

pub spec fn Network.holds(self, rule: Rule) -> Bool {
  any id: JustificationId { @rule_of(id) == rule }
}

spec fn Network.premises_in(self, id: JustificationId) -> [Fact] {
  if @rule_of(id) is some(rule) { rule.premises } else { [] }
}

// The premises of the justification that a claim rests on now.
pub spec fn Network.support_of(self, fact: Fact) -> [Fact] {
  if fact.position < @nodes.size { @premises_in(@nodes[fact.position].support) } else { [] }
}

// Whether a claim that stands rests on this justification.
spec fn Network.is_support(self, id: JustificationId) -> Bool {
  @holds_justification(id)
    and @stands(@justifications[id].conclusion)
    and @nodes[@justifications[id].conclusion].support == id
}

spec fn Network.is_support_premise(self, id: PremiseId) -> Bool {
  @holds_premise(id) and @nodes[@user_of(id)].support == @premises[id].justification
}

spec fn Network.has_choice(self, node: NodeId) -> Bool {
  Int(node) < @nodes.size and @nodes[node].is_chosen
}

// Whether the premises beneath a standing claim are the writer's choice.
pub spec fn Network.is_chosen(self, fact: Fact) -> Bool {
  @has(fact) and @has_choice(NodeId(fact.position))
}

// Whether the fact is the root, or is somewhere beneath it in its tree.
pub spec fn Network.tree_has(self, root: Fact, fact: Fact) -> Bool {
  any depth: Depth { @tree_has_within(root, fact, depth.levels) }
}

spec fn Network.tree_has_within(self, root: Fact, fact: Fact, levels: Int) -> Bool {
  decreases levels

  root == fact
    or (levels > 0
      and any premise in @support_of(root) { @tree_has_within(premise, fact, levels - 1) })
}

proof fn tree_has_root(network: Network, root: Fact) { claim network.tree_has(root, root) }

proof fn tree_has_subtree(network: Network, root: Fact, premise: Fact, fact: Fact) {
  require network.support_of(root).has(premise)
  claim if network.tree_has(premise, fact) { network.tree_has(root, fact) }

  prove every depth: Depth {
    if network.tree_has_within(premise, fact, depth.levels) { network.tree_has(root, fact) }
  } by {
    deeper = Depth { levels: max(depth.levels, 0) + 1 }
    prove network.tree_has_within(root, fact, deeper.levels)
  }
}

proof fn node_set_fits(network: Network, unfolded: Set<NodeId>) {
  require every node in unfolded { Int(node) < network.nodes.size }
  claim unfolded.size <= network.nodes.size

  pigeonhole_in_range(unfolded.keys(), node => Int(node), 0, network.nodes.size)
}

// A justification's premises name just the facts that its rule does.
proof fn premises_match_rule(network: Network, justification: JustificationId) {
  require network.holds_justification(justification)

  spec first = network.justifications[justification].first_premise
  claim every id: PremiseId {
    if network.is_premise_of(id, justification) {
      network.rest(first).has(network.handles[Int(network.premises[id].fact)])
    }
  }

  claim every fact in network.rest(first) {
    network.handles.get(fact.position) == fact and any id: PremiseId {
      network.is_premise_of(id, justification) and network.is_use_of(id, NodeId(fact.position))
    }
  }

  premises_match_rest(network, justification, first)
}

proof fn premises_match_rest(network: Network, justification: JustificationId, from: PremiseId) {
  require from == no_premise or network.is_premise_of(from, justification)
  decreases network.rest(from).size
  claim every id: PremiseId {
    if network.is_premise_of(id, justification)
        and network.rest(id).size <= network.rest(from).size {
      network.rest(from).has(network.handles[Int(network.premises[id].fact)])
    }
  }

  claim every fact in network.rest(from) {
    network.handles.get(fact.position) == fact and any id: PremiseId {
      network.is_premise_of(id, justification) and network.is_use_of(id, NodeId(fact.position))
    }
  }

  if from != no_premise {
    premises_match_rest(network, justification, network.premises[from].next_premise)
  }
}
