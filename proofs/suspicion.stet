// Says what holds while suspicion spreads.
part of network

// Whether the premise is among its justification's doubts.
spec fn Network.is_doubted(self, id: PremiseId) -> Bool {
  Int(id) < @doubting.size and @doubting[Int(id)] != no_justification
}

spec fn Network.can_use(self, id: JustificationId) -> Bool {
  @holds_justification(id) and @justifications[id].doubts == 0 and not @struck.has(id)
}

spec fn Network.strikes_held(self) -> Bool {
  every id: JustificationId {
    if @struck.has(id) { @holds_justification(id) }
  }
}

spec fn Network.rests_on_nothing_struck(self) -> Bool {
  every id: JustificationId {
    if @struck.has(id) { not @is_support(id) }
  }
}

spec fn Network.counts_doubts(self) -> Bool {
  doubts_its_own = every id: PremiseId {
    if @is_doubted(id) { @is_premise_of(id, @doubting[Int(id)]) }
  }

  adds_up = every id: JustificationId {
    if @holds_justification(id) { @justifications[id].doubts == @doubting.count_of(id) }
  }

  @doubting.size == @premises.size and doubts_its_own and adds_up
}

// Every node that has been suspected is listed once, and still has its ring.
spec fn Network.lists_suspects(self) -> Bool {
  have_rings = every node in @suspects {
    Int(node) < @nodes.size
      and (@nodes[node].support == no_justification or @justifies(@nodes[node].support, node))
  }

  has_premises = every id: PremiseId {
    if @holds_premise(id) {
      @stands(@premises[id].fact) or @suspects.has(@premises[id].fact)
    }
  }

  has_conclusions = every id: JustificationId {
    if @holds_justification(id) {
      @stands(@justifications[id].conclusion) or @suspects.has(@justifications[id].conclusion)
    }
  }

  @suspects.all_distinct(node => node) and have_rings and has_premises and has_conclusions
}

// A claim that isn't a suspect rests on an undoubted justification. Each premise of that ranks
// below the claim, or is a suspect whose uses haven't been doubted yet.
spec fn Network.is_suspecting(self) -> Bool {
  doubts_only_suspects = every id: PremiseId {
    if @holds_premise(id) and @is_doubted(id) { not @stands(@premises[id].fact) }
  }

  supports_are_undoubted = every id: PremiseId {
    if @holds_premise(id) {
      Premise { fact, justification, .. } = @premises[id]
      conclusion = @justifications[justification].conclusion
      if @stands(conclusion) and @nodes[conclusion].support == justification {
        not @is_doubted(id) and (@nodes[fact].rank < @nodes[conclusion].rank or not @stands(fact))
      }
    }
  }

  none_is_rescued = @queues_nothing() and every node in @suspects { not @stands(node) }

  @has_supports()
    and @counts_doubts()
    and @lists_suspects()
    and doubts_only_suspects
    and supports_are_undoubted
    and none_is_rescued
}

// The node as it was before the notice.
spec fn Network.original(self, node: NodeId) -> Node? {
  if @originals is some(originals) and originals.get(node) is some(original) { return original }
  if Int(node) < @nodes.size { @nodes[node] } else { none }
}

// Ranks, supports and doubts may have changed, but no link has, and evidence is still evidence. Any
// choice that's left is as it was.
spec fn keeps_cells(before: Network, after: Network) -> Bool {
  keeps_nodes = after.handles == before.handles and every at in 0..before.nodes.size {
    after.nodes[at].first_use == before.nodes[at].first_use
      and (after.nodes[at].support == no_justification)
        == (before.nodes[at].support == no_justification)
  }

  keeps_justifications = after.justification_notes == before.justification_notes
    and every at in 0..before.justifications.size {
      (was, now) = (before.justifications[at], after.justifications[at])
      now == Justification { ..was, doubts: now.doubts }
        and (now.doubts == was.doubts or before.holds_justification(JustificationId(at)))
    }

  makes_no_choice = after.nodes.size == before.nodes.size and every node: NodeId {
    if after.has_choice(node) {
      before.has_choice(node) and after.nodes[node].support == before.nodes[node].support
    }
  }

  keeps_nodes
    and makes_no_choice
    and keeps_justifications
    and after.premises == before.premises
    and after.premise_notes == before.premise_notes
}

// The same justifications are struck too, and no node was changed without keeping its original.
spec fn keeps_links(before: Network, after: Network) -> Bool {
  keeps_originals = (after.originals is none) == (before.originals is none)
    and if after.originals is not none {
      every node: NodeId { after.original(node) == before.original(node) }
    }

  keeps_cells(before, after) and identical(after.struck, before.struck) and keeps_originals
}

// Whether one of a claim's justifications names one of these facts.
spec fn Network.uses_any(self, node: NodeId, facts: [NodeId]) -> Bool {
  any id: PremiseId {
    @holds_premise(id) and @user_of(id) == node and facts.has(@premises[id].fact)
  }
}

spec fn Network.has_struck(self, node: NodeId) -> Bool {
  any id: JustificationId { @struck.has(id) and @justifies(id, node) }
}

// Each suspect is the evidence, or a claim that uses an earlier suspect or has a struck
// justification.
spec fn suspects_only_dependents(before: Network, after: Network, evidence: [Fact]) -> Bool {
  every at, node in after.suspects {
    evidence.any(fact => fact.position == u32(node))
      or before.uses_any(node, after.suspects[..at])
      or before.has_struck(node)
  }
}

// Some claims that stood have joined the end of the suspects, and nothing else has changed its
// standing.
spec fn suspects_more(before: Network, after: Network) -> Bool {
  adds_claims = before.suspects.size <= after.suspects.size and every at, node in after.suspects {
    if at < before.suspects.size {
      node == before.suspects[at]
    } else {
      before.stands(node)
        and before.nodes[node].support != no_justification
        and (before.uses_any(node, after.suspects[..at]) or before.has_struck(node))
    }
  }

  keeps_the_rest = every node: NodeId {
    after.stands(node) == (before.stands(node) and not after.suspects.has(node))
  }

  moves_to_nothing_struck = every id: JustificationId {
    if after.struck.has(id) and after.is_support(id) { before.is_support(id) }
  }

  keeps_links(before, after)
    and adds_claims
    and keeps_the_rest
    and moves_to_nothing_struck
    and ends_only_doomed_choices(before, after)
}

// Just this evidence is suspected, and nothing is doubted yet.
spec fn suspects_evidence(before: Network, after: Network, evidence: [Fact]) -> Bool {
  lists_evidence = every node: NodeId {
    after.suspects.has(node) == any fact in evidence { fact.position == u32(node) }
  }

  keeps_the_rest = every node: NodeId {
    after.stands(node) == (before.stands(node) and not after.suspects.has(node))
  }

  doubts_nothing = every id: PremiseId { not after.is_doubted(id) }

  after.is_suspecting()
    and keeps_links(before, after)
    and ends_no_choice(before, after)
    and lists_evidence
    and keeps_the_rest
    and doubts_nothing
}

// The uses that are doubted are those of the suspects before `done`, and of those in `from..to`.
spec fn Network.has_spread(self, done: Int, from: Int, to: Int) -> Bool {
  every at, node in @suspects {
    every id: PremiseId {
      if @is_use_of(id, node) { @is_doubted(id) == (at < done or from <= at < to) }
    }
  }
}

spec fn Network.is_below(self, justification: JustificationId, rank: Int) -> Bool {
  every id: PremiseId {
    if @is_premise_of(id, justification) { @stands_below(@premises[id].fact, rank) }
  }
}

proof fn suspects_fit(network: Network) {
  require network.lists_suspects()
  claim network.suspects.size <= network.nodes.size

  pigeonhole_in_range(network.suspects, node => Int(node), 0, network.nodes.size)
}

// A justification has no doubts just when none of its premises is doubted.
proof fn doubts_are_premises(network: Network, justification: JustificationId) {
  require network.counts_doubts() and network.holds_justification(justification)
  claim (network.justifications[justification].doubts == 0) == every id: PremiseId {
    if network.is_premise_of(id, justification) { not network.is_doubted(id) }
  }
}
