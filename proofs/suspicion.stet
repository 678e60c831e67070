// Says what holds while suspicion spreads.
part of network

// A claim that isn't a suspect rests on an undoubted justification. Each premise of that ranks
// below the claim, or is a suspect whose uses haven't been doubted yet.
spec fn Network.is_suspecting(self) -> Bool {
  doubts_only_suspects = every id: PremiseId {
    if @holds_premise(id) and @is_doubted(id) { not @stands(@premises[id].fact) }
  }

  supports_are_undoubted = every id: PremiseId {
    if @holds_premise(id) {
      Premise { fact, justification, .. } = @premises[id]
      conclusion = @justifications[justification].conclusion
      if @stands(conclusion) and @nodes[conclusion].support == justification {
        not @is_doubted(id) and (@nodes[fact].rank < @nodes[conclusion].rank or not @stands(fact))
      }
    }
  }

  none_is_rescued = @queues_nothing() and every node in @suspects { not @stands(node) }

  @has_supports()
    and @counts_doubts()
    and @lists_suspects()
    and doubts_only_suspects
    and supports_are_undoubted
    and none_is_rescued
}

// Whether one of a claim's justifications names one of these facts.
spec fn Network.uses_any(self, node: NodeId, facts: [NodeId]) -> Bool {
  any id: PremiseId {
    @holds_premise(id) and @user_of(id) == node and facts.has(@premises[id].fact)
  }
}

spec fn Network.has_struck(self, node: NodeId) -> Bool {
  any id: JustificationId { @struck.has(id) and @justifies(id, node) }
}

// Each suspect is the evidence, or a claim that uses an earlier suspect or has a struck
// justification.
spec fn suspects_only_dependents(before: Network, after: Network, evidence: [Fact]) -> Bool {
  every at, node in after.suspects {
    evidence.any(fact => fact.position == u32(node))
      or before.uses_any(node, after.suspects[..at])
      or before.has_struck(node)
  }
}

// The justification is struck, or uses a fact that has been suspected.
spec fn Network.is_shaken(self, id: JustificationId) -> Bool { @is_lost_with(id, @suspects) }

// A claim has only been moved or suspected if its support was shaken.
spec fn unseats_only_shaken(before: Network, after: Network) -> Bool {
  after.nodes.size == before.nodes.size and every node: NodeId {
    if before.stands(node) {
      support = before.nodes[node].support
      if support != no_justification
          and (after.suspects.has(node) or after.nodes[node].support != support) {
        after.is_shaken(support)
      }
    }
  }
}

// The justification is struck, or uses evidence that's being withdrawn.
spec fn Network.is_doomed(self, id: JustificationId) -> Bool {
  @struck.has(id) or any premise: PremiseId {
    @is_premise_of(premise, id)
      and not @stands(@premises[premise].fact)
      and @nodes[@premises[premise].fact].support == no_justification
  }
}

spec fn ends_only_doomed_choices(before: Network, after: Network) -> Bool {
  every node: NodeId {
    if before.has_choice(node) and not after.has_choice(node) {
      after.is_doomed(before.nodes[node].support)
    }
  }
}

// Some claims that stood have joined the end of the suspects, and nothing else has changed its
// standing.
spec fn suspects_more(before: Network, after: Network) -> Bool {
  adds_claims = before.suspects.size <= after.suspects.size and every at, node in after.suspects {
    if at < before.suspects.size {
      node == before.suspects[at]
    } else {
      before.stands(node)
        and before.nodes[node].support != no_justification
        and (before.uses_any(node, after.suspects[..at]) or before.has_struck(node))
    }
  }

  keeps_the_rest = every node: NodeId {
    after.stands(node) == (before.stands(node) and not after.suspects.has(node))
  }

  moves_to_nothing_struck = every id: JustificationId {
    if after.struck.has(id) and after.is_support(id) { before.is_support(id) }
  }

  keeps_links(before, after)
    and adds_claims
    and keeps_the_rest
    and moves_to_nothing_struck
    and ends_only_doomed_choices(before, after)
}

// Just this evidence is suspected, and nothing is doubted yet.
spec fn suspects_evidence(before: Network, after: Network, evidence: [Fact]) -> Bool {
  lists_evidence = every node: NodeId {
    after.suspects.has(node) == any fact in evidence { fact.position == u32(node) }
  }

  keeps_the_rest = every node: NodeId {
    after.stands(node) == (before.stands(node) and not after.suspects.has(node))
  }

  doubts_nothing = every id: PremiseId { not after.is_doubted(id) }

  after.is_suspecting()
    and keeps_links(before, after)
    and ends_no_choice(before, after)
    and lists_evidence
    and keeps_the_rest
    and doubts_nothing
}

// The uses that are doubted are those of the suspects before `done`, and of those in `from..to`.
spec fn Network.has_spread(self, done: Int, from: Int, to: Int) -> Bool {
  every at, node in @suspects {
    every id: PremiseId {
      if @is_use_of(id, node) { @is_doubted(id) == (at < done or from <= at < to) }
    }
  }
}

proof fn suspects_fit(network: Network) {
  require network.lists_suspects()
  claim network.suspects.size <= network.nodes.size

  pigeonhole_in_range(network.suspects, node => Int(node), 0, network.nodes.size)
}
