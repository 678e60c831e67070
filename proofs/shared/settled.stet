// Says what's true of the network between calls.
part of network

spec fn Network.is_given_rank(self, rank: Int) -> Bool {
  rank == evidence_rank or -@last_rank <= rank <= @last_rank
}

// Each node has a rank that has been given out, and the support of a claim that stands is one of
// its own justifications.
spec fn Network.has_supports(self) -> Bool {
  in_range = 0 <= @last_rank <= max_rank

  nodes_are_right = every node: NodeId {
    if Int(node) < @nodes.size {
      Node { support, rank, is_suspect, .. } = @nodes[node]
      @is_given_rank(rank)
        and (support != no_justification or not @nodes[node].is_chosen)
        and (is_suspect or support == no_justification or @justifies(support, node))
    }
  }

  only_claims_are_justified = every id: JustificationId {
    if @holds_justification(id) {
      Justification { conclusion, first_premise, .. } = @justifications[id]
      first_premise != no_premise and @nodes[conclusion].support != no_justification
    }
  }

  in_range and nodes_are_right and only_claims_are_justified
}

// Each claim that stands ranks above every premise of its support, and those stand too. That's why
// following the supports down from any claim ends in evidence.
spec fn Network.is_ranked(self) -> Bool {
  every id: PremiseId {
    if @holds_premise(id) {
      Premise { fact, justification, .. } = @premises[id]
      conclusion = @justifications[justification].conclusion
      if @stands(conclusion) and @nodes[conclusion].support == justification {
        @stands_below(fact, @nodes[conclusion].rank)
      }
    }
  }
}

spec fn Network.queues_nothing(self) -> Bool {
  @rescuable.entries().is_empty() and @held_back.entries().is_empty()
}

// What holds between withdrawals.
pub spec fn Network.is_settled(self) -> Bool {
  premises_stand = every id: PremiseId {
    if @holds_premise(id) { @stands(@premises[id].fact) }
  }

  none_is_doubted = every id: JustificationId {
    if @holds_justification(id) {
      @justifications[id].doubts == 0 and @stands(@justifications[id].conclusion)
    }
  }

  @has_supports() and @is_ranked() and premises_stand and none_is_doubted and @queues_nothing()
}

// Nothing is left over from a withdrawal or a notice.
pub spec fn Network.is_idle(self) -> Bool {
  @suspects.is_empty() and identical(@struck, Set()) and @originals is none
}

pub spec fn Network.agrees_on_kinds(self) -> Bool {
  every fact: Fact { @has_evidence(fact) == (@has(fact) and fact.is_evidence) }
}

// A new fact takes a node that's vacant, or the next one.
pub spec fn Network.has_place_for(self, fact: Fact) -> Bool {
  fact.position <= @extent() and fact.position < max_count and not @is_occupied(fact.position)
}

pub spec fn Network.accepts(self, premises: [Fact]) -> Bool {
  premises.size > 0 and @has_room(premises.size) and every fact in premises { @has(fact) }
}

// The fact is there now, and every other one is as it was.
pub spec fn adds_fact(before: Network, after: Network, fact: Fact) -> Bool {
  takes_its_place = after.extent() == max(before.extent(), fact.position + 1)
    and every position: u32 {
      after.is_occupied(position) == (before.is_occupied(position) or position == fact.position)
    }

  keeps_others = every other: Fact {
    if other != fact {
      after.has(other) == before.has(other)
        and after.has_evidence(other) == before.has_evidence(other)
    }
  }

  after.has(fact) and takes_its_place and keeps_others
}

pub spec fn adds_rule(before: Network, after: Network, added: Rule) -> Bool {
  every rule: Rule { after.holds(rule) == (before.holds(rule) or rule == added) }
}

// The premise names the same fact for the same justification.
spec fn keeps_premise(before: Network, after: Network, id: PremiseId) -> Bool {
  before.holds_premise(id)
    and after.is_use_of(id, before.premises[id].fact)
    and after.is_premise_of(id, before.premises[id].justification)
}

// Links have been made or cut, but the facts are the same, with the same ranks and supports.
spec fn only_relinks(before: Network, after: Network) -> Bool {
  keeps_nodes = after.handles == before.handles and every at in 0..before.nodes.size {
    after.nodes[at] == Node { ..before.nodes[at], first_use: after.nodes[at].first_use }
  }

  keeps_justifications = after.justifications.size == before.justifications.size
    and every at in 0..before.justifications.size {
      after.justifications[at].conclusion == before.justifications[at].conclusion
        and after.justifications[at].doubts == before.justifications[at].doubts
    }

  keeps_nodes
    and keeps_justifications
    and after.last_rank == before.last_rank
    and after.suspects == before.suspects
    and identical(after.rescuable, before.rescuable)
    and identical(after.held_back, before.held_back)
}

spec fn Network.has_room_for_justification(self) -> Bool {
  not @vacant_justifications.is_empty() or @justifications.size < max_count
}

// Each justification has a first premise of its own.
proof fn justifications_fit(network: Network) {
  require network.has_supports() and network.has_room(1)
  claim network.has_room_for_justification()

  if network.vacant_justifications.is_empty() {
    prove every at in 0..network.justifications.size {
      network.holds_justification(JustificationId(at))
    }

    prove every at, cell in network.justifications {
      network.is_premise_of(cell.first_premise, JustificationId(at))
    }

    pigeonhole_in_range(
      network.justifications,
      cell => Int(cell.first_premise),
      0,
      network.premises.size,
    )

    // If there are as many justifications as premises, then no premise is vacant either.
    if network.vacant_premises.size > 0 {
      prove not network.holds_premise(network.vacant_premises[0])
    }
  }
}

// The claim has a new justification, with no premises yet. It's the support if there was none.
spec fn opens_justification(
  before: Network,
  after: Network,
  conclusion: NodeId,
  added: JustificationId,
) -> Bool {
  is_new = not before.holds_justification(added)
    and after.justifies(added, conclusion)
    and after.justifications[added].first_premise == no_premise
    and after.justifications[added].doubts == 0

  keeps_others = every id: JustificationId {
    if id != added {
      after.rule_of(id) == before.rule_of(id)
        and if before.holds_justification(id) {
          after.justifies(id, before.justifications[id].conclusion)
            and after.justifications[id].doubts == before.justifications[id].doubts
            and after.justifications[id].first_premise == before.justifications[id].first_premise
        }
    }
  }

  keeps_nodes = after.handles == before.handles and every at in 0..before.nodes.size {
    node = before.nodes[at]
    is_first = at == Int(conclusion) and node.support == no_justification
    after.nodes[at] == Node { ..node, support: if is_first { added } else { node.support } }
  }

  is_new and keeps_others and keeps_nodes and identical(after, Network {
    ..before,
    nodes: after.nodes,
    justifications: after.justifications,
    vacant_justifications: after.vacant_justifications,
    justification_notes: after.justification_notes,
  })
}

// The justification now has these premises, and nothing else has changed.
spec fn lists_premises(
  before: Network,
  after: Network,
  justification: JustificationId,
  facts: [Fact],
) -> Bool {
  is_listed = after.holds_justification(justification)
    and after.rest(after.justifications[justification].first_premise) == facts

  keeps_others = every id: JustificationId {
    id == justification or after.rule_of(id) == before.rule_of(id)
  }

  adds_no_others = every id: PremiseId {
    if after.holds_premise(id) and not after.is_premise_of(id, justification) {
      keeps_premise(before, after, id)
    }
  }

  only_relinks(before, after)
    and after.justification_notes == before.justification_notes
    and is_listed
    and keeps_others
    and adds_no_others
}

proof fn support_ranks_lower(network: Network, fact: Fact) {
  require network.is_settled() and network.has(fact) and not network.has_evidence(fact)
  claim network.holds(Rule { conclusion: fact, premises: network.support_of(fact) })
  claim network.support_of(fact).size > 0
  claim every premise in network.support_of(fact) {
    network.has(premise) and evidence_rank <= network.rank_of(premise) < network.rank_of(fact)
  }

  premises_match_rule(network, network.nodes[fact.position].support)
}

// Every justification that's held is about facts that stand, and concludes a claim.
pub proof fn held_rules_stand(network: Network, rule: Rule) {
  require network.is_settled() and network.holds(rule)
  claim network.has(rule.conclusion) and not network.has_evidence(rule.conclusion)
  claim rule.premises.size > 0 and every fact in rule.premises { network.has(fact) }

  prove every id: JustificationId {
    if network.rule_of(id) == rule {
      rule.premises.size > 0 and every fact in rule.premises { network.has(fact) }
    }
  } by {
    premises_match_rule(network, id)
  }
}
