// Proves that the facts in a settled network are exactly those that its ledger builds.
part of network

// The network has the ledger's evidence, and those of its justifications that have every premise.
pub spec fn Network.follows(self, record: Ledger) -> Bool {
  same_evidence = every fact: Fact { @has_evidence(fact) == record.evidence.has(fact) }

  same_rules = every rule: Rule {
    @holds(rule) == (record.rules.has(rule) and every fact in rule.premises { @has(fact) })
  }

  same_evidence and same_rules
}

pub proof fn survivors_are_built(network: Network, record: Ledger) {
  require network.is_settled() and network.follows(record)
  claim every fact: Fact { network.has(fact) == record.builds(fact) }

  prove every fact: Fact {
    if network.has(fact) { record.builds(fact) }
  } by {
    depth = Depth { levels: network.rank_of(fact) - evidence_rank }
    survivor_is_built(network, record, fact, depth.levels)
  }

  prove every fact: Fact {
    every depth: Depth {
      if record.builds_within(fact, depth.levels) { network.has(fact) }
    }
  } by {
    built_fact_survives(network, record, fact, depth.levels)
  }
}

// The ranks fall on the way down a claim's supports, so that way ends in evidence.
proof fn survivor_is_built(network: Network, record: Ledger, fact: Fact, levels: Int) {
  require network.is_settled() and network.follows(record)
  require network.has(fact) and network.rank_of(fact) - evidence_rank <= levels
  decreases levels
  claim record.builds_within(fact, levels)

  if not network.has_evidence(fact) {
    support_ranks_lower(network, fact)
    prove every premise in network.support_of(fact) {
      record.builds_within(premise, levels - 1)
    } by {
      survivor_is_built(network, record, premise, levels - 1)
    }
  }
}

// A justification with every premise is still held, and what's held concludes a claim that stands.
proof fn built_fact_survives(network: Network, record: Ledger, fact: Fact, levels: Int) {
  require network.is_settled() and network.follows(record)
  decreases levels
  claim if record.builds_within(fact, levels) { network.has(fact) }

  if levels > 0 {
    prove every premise: Fact {
      if record.builds_within(premise, levels - 1) { network.has(premise) }
    } by {
      built_fact_survives(network, record, premise, levels - 1)
    }

    // This is where the rescue counts: it left no complete justification with a fallen claim.
    prove every rule in record.rules {
      if network.holds(rule) { network.has(rule.conclusion) }
    }
  }
}
