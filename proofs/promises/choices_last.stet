// Proves that a choice lasts for as long as its justification does, unless the choices that survive
// lead its claim into a circle.
part of network

// The claim had a choice, whose justification hasn't been struck or lost a premise.
spec fn choice_survives(before: Network, after: Network, fact: Fact) -> Bool {
  before.is_chosen(fact)
    and after.holds(Rule { conclusion: fact, premises: before.support_of(fact) })
}

// Whether the fact can be built up from standing evidence while all surviving choices are kept.
spec fn builds_by_choices(before: Network, after: Network, fact: Fact) -> Bool {
  any depth: Depth { builds_by_choices_within(before, after, fact, depth.levels) }
}

spec fn builds_by_choices_within(before: Network, after: Network, fact: Fact, levels: Int) -> Bool {
  decreases levels

  after.has_evidence(fact)
    or (levels > 0 and any at in 0..after.justifications.size {
      after.rule_of(JustificationId(at)) is some(rule)
        and is_allowed(before, after, rule)
        and rule.conclusion == fact
        and every premise in rule.premises {
          builds_by_choices_within(before, after, premise, levels - 1)
        }
    })
}

// The justification survives, and its claim has no other that's a surviving choice.
spec fn is_allowed(before: Network, after: Network, rule: Rule) -> Bool {
  after.holds(rule)
    and if choice_survives(before, after, rule.conclusion) {
      rule.premises == before.support_of(rule.conclusion)
    }
}

// What a withdrawal or a notice does to choices.
pub spec fn keeps_choices(before: Network, after: Network) -> Bool {
  makes_none = every fact: Fact {
    if after.is_chosen(fact) {
      before.is_chosen(fact) and after.support_of(fact) == before.support_of(fact)
    }
  }

  only_ends_stuck = every fact: Fact {
    if choice_survives(before, after, fact) and not after.is_chosen(fact) {
      not builds_by_choices(before, after, fact)
    }
  }

  makes_none and only_ends_stuck
}

// The facts can be put in layers, so that every justification only names lower ones.
spec fn Network.is_layered(self, layers: Map<Fact, Size>) -> Bool {
  every rule: Rule {
    if @holds(rule) {
      every premise in rule.premises {
        (layers.get(premise) else 0) < (layers.get(rule.conclusion) else 0)
      }
    }
  }
}

// The exception really takes a circle. Without one, every choice that survives is still shown.
pub proof fn only_circles_end_choices(before: Network, after: Network, layers: Map<Fact, Size>) {
  require after.is_settled() and keeps_choices(before, after) and after.is_layered(layers)
  claim every fact: Fact {
    if choice_survives(before, after, fact) { after.support_of(fact) == before.support_of(fact) }
  }

  prove every fact: Fact {
    if choice_survives(before, after, fact) { builds_by_choices(before, after, fact) }
  } by {
    depth = Depth { levels: (layers.get(fact) else 0) + 1 }
    layered_fact_is_built(before, after, layers, fact, depth.levels)
  }
}

proof fn layered_fact_is_built(
  before: Network,
  after: Network,
  layers: Map<Fact, Size>,
  fact: Fact,
  levels: Int,
) {
  require after.is_settled() and after.is_layered(layers)
  require after.has(fact) and (layers.get(fact) else 0) < levels
  decreases levels
  claim builds_by_choices_within(before, after, fact, levels)

  if not after.has_evidence(fact) {
    premises = if choice_survives(before, after, fact) {
      before.support_of(fact)
    } else {
      after.support_of(fact)
    }

    rule = Rule { conclusion: fact, premises }
    held_rules_stand(after, rule)
    prove every premise in premises {
      builds_by_choices_within(before, after, premise, levels - 1)
    } by {
      layered_fact_is_built(before, after, layers, premise, levels - 1)
    }
  }
}

proof fn choices_last(before: Network, decided: Network, after: Network) {
  require lies_between(before, decided, after)
  claim keeps_choices(before, after)

  prove every fact: Fact {
    if choice_survives(before, after, fact) and not after.is_chosen(fact) {
      decided.stuck.has(NodeId(fact.position))
    }
  }

  prove every fact: Fact {
    every depth: Depth {
      if decided.stuck.has(NodeId(fact.position)) {
        not builds_by_choices_within(before, after, fact, depth.levels)
      }
    }
  } by {
    stuck_claim_is_not_built(before, decided, after, fact, depth.levels)
  }
}

proof fn stuck_claim_is_not_built(
  before: Network,
  decided: Network,
  after: Network,
  fact: Fact,
  levels: Int,
) {
  require lies_between(before, decided, after) and decided.stuck.has(NodeId(fact.position))
  decreases levels
  claim not builds_by_choices_within(before, after, fact, levels)

  if levels > 0 {
    prove every premise: Fact {
      if decided.stuck.has(NodeId(premise.position)) {
        not builds_by_choices_within(before, after, premise, levels - 1)
      }
    } by {
      stuck_claim_is_not_built(before, decided, after, premise, levels - 1)
    }

    prove every rule: Rule {
      if is_allowed(before, after, rule) and rule.conclusion == fact {
        any premise in rule.premises { decided.stuck.has(NodeId(premise.position)) }
      }
    } by {
      allowed_rule_waits(before, decided, after, rule)
    }
  }
}

// Each justification that a stuck claim is allowed to use needs another stuck claim.
proof fn allowed_rule_waits(before: Network, decided: Network, after: Network, rule: Rule) {
  require lies_between(before, decided, after) and is_allowed(before, after, rule)
  require decided.stuck.has(NodeId(rule.conclusion.position))
  claim any premise in rule.premises { decided.stuck.has(NodeId(premise.position)) }

  node = NodeId(rule.conclusion.position)
  held_rules_stand(before, rule)
  prove every id: JustificationId {
    if before.rule_of(id) == rule
        and (not can_keep_choice(before, decided, node) or id == before.nodes[node].support) {
      any premise in rule.premises { decided.stuck.has(NodeId(premise.position)) }
    }
  } by {
    prove decided.can_use(id) and decided.justifications[id].conclusion == node
    premises_match_rule(before, id)

    // Naming the premise keeps this within the prover's limit.
    prove every premise: PremiseId {
      if decided.is_premise_of(premise, id) {
        fact = before.handles[Int(decided.premises[premise].fact)]
        rule.premises.has(fact) and NodeId(fact.position) == decided.premises[premise].fact
      }
    }

    prove any premise: PremiseId {
      decided.is_premise_of(premise, id) and decided.stuck.has(decided.premises[premise].fact)
    }
  }
}
