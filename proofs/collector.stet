// Says what holds in all of the collector's stages, and what they do together.
part of network

// Whether the premise is among its justification's doubts.
spec fn Network.is_doubted(self, id: PremiseId) -> Bool {
  Int(id) < @doubting.size and @doubting[Int(id)] != no_justification
}

spec fn Network.can_use(self, id: JustificationId) -> Bool {
  @holds_justification(id) and @justifications[id].doubts == 0 and not @struck.has(id)
}

spec fn Network.is_lost(self, id: JustificationId) -> Bool {
  @holds_justification(id) and not @can_use(id)
}

// Whether the justification is struck, or uses one of these facts.
spec fn Network.is_lost_with(self, id: JustificationId, fallen: [NodeId]) -> Bool {
  @struck.has(id) or any premise: PremiseId {
    @is_premise_of(premise, id) and fallen.has(@premises[premise].fact)
  }
}

spec fn Network.is_below(self, justification: JustificationId, rank: Int) -> Bool {
  every id: PremiseId {
    if @is_premise_of(id, justification) { @stands_below(@premises[id].fact, rank) }
  }
}

spec fn Network.strikes_held(self) -> Bool {
  every id: JustificationId {
    if @struck.has(id) { @holds_justification(id) }
  }
}

spec fn Network.strikes_every_copy(self) -> Bool {
  every id in @struck {
    every other: JustificationId {
      if @rule_of(other) == @rule_of(id) { @struck.has(other) }
    }
  }
}

spec fn Network.rests_on_nothing_struck(self) -> Bool {
  every id: JustificationId {
    if @struck.has(id) { not @is_support(id) }
  }
}

spec fn Network.counts_doubts(self) -> Bool {
  doubts_its_own = every id: PremiseId {
    if @is_doubted(id) { @is_premise_of(id, @doubting[Int(id)]) }
  }

  adds_up = every id: JustificationId {
    if @holds_justification(id) { @justifications[id].doubts == @doubting.count_of(id) }
  }

  @doubting.size == @premises.size and doubts_its_own and adds_up
}

// A justification has no doubts just when none of its premises is doubted.
proof fn doubts_are_premises(network: Network, justification: JustificationId) {
  require network.counts_doubts() and network.holds_justification(justification)
  claim (network.justifications[justification].doubts == 0) == every id: PremiseId {
    if network.is_premise_of(id, justification) { not network.is_doubted(id) }
  }
}

// Every node that has been suspected is listed once, and still has its ring.
spec fn Network.lists_suspects(self) -> Bool {
  have_rings = every node in @suspects {
    Int(node) < @nodes.size
      and (@nodes[node].support == no_justification or @justifies(@nodes[node].support, node))
  }

  has_premises = every id: PremiseId {
    if @holds_premise(id) {
      @stands(@premises[id].fact) or @suspects.has(@premises[id].fact)
    }
  }

  has_conclusions = every id: JustificationId {
    if @holds_justification(id) {
      @stands(@justifications[id].conclusion) or @suspects.has(@justifications[id].conclusion)
    }
  }

  @suspects.all_distinct(node => node) and have_rings and has_premises and has_conclusions
}

// The node as it was before the notice.
spec fn Network.original(self, node: NodeId) -> Node? {
  if @originals is some(originals) and originals.get(node) is some(original) { return original }
  if Int(node) < @nodes.size { @nodes[node] } else { none }
}

// Ranks, supports and doubts may have changed, but no link has, and evidence is still evidence. Any
// choice that's left is as it was.
spec fn keeps_cells(before: Network, after: Network) -> Bool {
  keeps_nodes = after.handles == before.handles and every at in 0..before.nodes.size {
    after.nodes[at].first_use == before.nodes[at].first_use
      and (after.nodes[at].support == no_justification)
        == (before.nodes[at].support == no_justification)
  }

  keeps_justifications = after.justification_notes == before.justification_notes
    and every at in 0..before.justifications.size {
      (was, now) = (before.justifications[at], after.justifications[at])
      now == Justification { ..was, doubts: now.doubts }
        and (now.doubts == was.doubts or before.holds_justification(JustificationId(at)))
    }

  makes_no_choice = after.nodes.size == before.nodes.size and every node: NodeId {
    if after.has_choice(node) {
      before.has_choice(node) and after.nodes[node].support == before.nodes[node].support
    }
  }

  keeps_nodes
    and makes_no_choice
    and keeps_justifications
    and after.premises == before.premises
    and after.premise_notes == before.premise_notes
}

// The same justifications are struck too, and no node was changed without keeping its original.
spec fn keeps_links(before: Network, after: Network) -> Bool {
  keeps_originals = (after.originals is none) == (before.originals is none)
    and if after.originals is not none {
      every node: NodeId { after.original(node) == before.original(node) }
    }

  keeps_cells(before, after) and identical(after.struck, before.struck) and keeps_originals
}

spec fn ends_no_choice(before: Network, after: Network) -> Bool {
  every node: NodeId { after.has_choice(node) == before.has_choice(node) }
}

// Only suspects have stopped standing, and all of them stood before.
spec fn lists_losers(before: Network, after: Network) -> Bool {
  every node: NodeId {
    if after.suspects.has(node) {
      before.stands(node)
    } else {
      after.stands(node) == before.stands(node)
    }
  }
}

// `fallen` has the position of each fact that's gone, once.
pub spec fn lists_fallen(before: Network, after: Network) -> Bool {
  after.fallen.all_distinct(position => position) and every position: u32 {
    after.fallen.has(position) == (before.is_occupied(position) and not after.is_occupied(position))
  }
}

// No fact has been added, and what was evidence doesn't live on as a claim.
pub spec fn only_loses_facts(before: Network, after: Network) -> Bool {
  after.extent() == before.extent() and every fact: Fact {
    if after.has(fact) {
      before.has(fact) and after.has_evidence(fact) == before.has_evidence(fact)
    }
  }
}

// Just the justifications that lost a premise are gone.
pub spec fn drops_broken_rules(before: Network, after: Network) -> Bool {
  every rule: Rule {
    after.holds(rule) == (before.holds(rule) and every fact in rule.premises { after.has(fact) })
  }
}

// What the first two stages do. They mark what falls and move the survivors, but cut no link.
spec fn decides(before: Network, decided: Network) -> Bool {
  keeps_cells(before, decided)
    and lists_losers(before, decided)
    and unseats_only_shaken(before, decided)
    and decided.rescues_no_evidence()
    and only_stuck_give_way(before, decided)
}

// How the network in which the collector has decided relates to those before and after the call. It
// still has the justifications from before, and already has the facts and supports from after.
spec fn lies_between(before: Network, decided: Network, after: Network) -> Bool {
  has_old_rules = every id: JustificationId {
    decided.rule_of(id) == before.rule_of(id)
      and if before.rule_of(id) is some(rule) { decided.can_use(id) == after.holds(rule) }
  }

  adds_no_rule = every rule: Rule {
    if after.holds(rule) { before.holds(rule) }
  }

  has_new_facts = every fact: Fact {
    after.has(fact) == decided.has(fact) and after.has_evidence(fact) == decided.has_evidence(fact)
  }

  before.is_settled()
    and after.is_settled()
    and decides(before, decided)
    and has_old_rules
    and adds_no_rule
    and has_new_facts
    and keeps_supports(after, decided)
    and has_same_choices(after, decided)
}
