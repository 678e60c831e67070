// Says what's true of the network between calls.
part of network

spec fn Network.is_given_rank(self, rank: Int) -> Bool {
  rank == evidence_rank or -@last_rank <= rank <= @last_rank
}

// Each node has a rank that has been given out, and the support of a claim that stands is one of
// its own justifications.
spec fn Network.has_supports(self) -> Bool {
  in_range = 0 <= @last_rank <= max_rank

  nodes_are_right = every node: NodeId {
    if Int(node) < @nodes.size {
      Node { support, rank, is_suspect, .. } = @nodes[node]
      @is_given_rank(rank)
        and (support != no_justification or not @nodes[node].is_chosen)
        and (is_suspect or support == no_justification or @justifies(support, node))
    }
  }

  only_claims_are_justified = every id: JustificationId {
    if @holds_justification(id) {
      Justification { conclusion, first_premise, .. } = @justifications[id]
      first_premise != no_premise and @nodes[conclusion].support != no_justification
    }
  }

  in_range and nodes_are_right and only_claims_are_justified
}

// Each claim that stands ranks above every premise of its support, and those stand too. That's why
// following the supports down from any claim ends in evidence.
spec fn Network.is_ranked(self) -> Bool {
  every id: PremiseId {
    if @holds_premise(id) {
      Premise { fact, justification, .. } = @premises[id]
      conclusion = @justifications[justification].conclusion
      if @stands(conclusion) and @nodes[conclusion].support == justification {
        @stands_below(fact, @nodes[conclusion].rank)
      }
    }
  }
}

spec fn Network.queues_nothing(self) -> Bool {
  @rescuable.entries().is_empty() and @held_back.entries().is_empty()
}

// What holds between withdrawals.
pub spec fn Network.is_settled(self) -> Bool {
  premises_stand = every id: PremiseId {
    if @holds_premise(id) { @stands(@premises[id].fact) }
  }

  none_is_doubted = every id: JustificationId {
    if @holds_justification(id) {
      @justifications[id].doubts == 0 and @stands(@justifications[id].conclusion)
    }
  }

  @has_supports() and @is_ranked() and premises_stand and none_is_doubted and @queues_nothing()
}

// Nothing is left over from a withdrawal or a notice.
pub spec fn Network.is_idle(self) -> Bool {
  @suspects.is_empty() and identical(@struck, Set()) and @originals is none
}

pub spec fn Network.agrees_on_kinds(self) -> Bool {
  every fact: Fact { @has_evidence(fact) == (@has(fact) and fact.is_evidence) }
}

proof fn support_ranks_lower(network: Network, fact: Fact) {
  require network.is_settled() and network.has(fact) and not network.has_evidence(fact)
  claim network.holds(Rule { conclusion: fact, premises: network.support_of(fact) })
  claim network.support_of(fact).size > 0
  claim every premise in network.support_of(fact) {
    network.has(premise) and evidence_rank <= network.rank_of(premise) < network.rank_of(fact)
  }

  premises_match_rule(network, network.nodes[fact.position].support)
}

// Every justification that's held is about facts that stand, and concludes a claim.
pub proof fn held_rules_stand(network: Network, rule: Rule) {
  require network.is_settled() and network.holds(rule)
  claim network.has(rule.conclusion) and not network.has_evidence(rule.conclusion)
  claim rule.premises.size > 0 and every fact in rule.premises { network.has(fact) }

  prove every id: JustificationId {
    if network.rule_of(id) == rule {
      rule.premises.size > 0 and every fact in rule.premises { network.has(fact) }
    }
  } by {
    premises_match_rule(network, id)
  }
}
