// Says what holds while the remaining suspects are reclaimed.
part of network

spec fn only_removes_unusable(before: Network, after: Network) -> Bool {
  only_removes(before, after) and every id: JustificationId {
    if before.can_use(id) { after.holds_justification(id) }
  }
}

// A justification has doubts just if it uses a suspect.
spec fn Network.doubts_match_suspects(self) -> Bool {
  doubts_each_use = every id: PremiseId {
    if @holds_premise(id) and not @stands(@premises[id].fact) {
      @justifications[@premises[id].justification].doubts > 0
    }
  }

  doubts_nothing_else = every id: JustificationId {
    if @holds_justification(id) and @justifications[id].doubts > 0 {
      any premise: PremiseId {
        @is_premise_of(premise, id) and not @stands(@premises[premise].fact)
      }
    }
  }

  doubts_each_use and doubts_nothing_else
}

proof fn decided_doubts_match(network: Network) {
  require network.is_between_rescues()
  claim network.doubts_match_suspects()

  prove every id: JustificationId {
    if network.holds_justification(id) {
      (network.justifications[id].doubts == 0) == every premise: PremiseId {
        if network.is_premise_of(premise, id) { network.stands(network.premises[premise].fact) }
      }
    }
  } by {
    doubts_are_premises(network, id)
  }
}

// `fallen` has the position of each of these suspects that wasn't rescued, once.
spec fn Network.lists_unrescued(self, suspects: [NodeId]) -> Bool {
  @fallen.all_distinct(position => position) and every position: u32 {
    @fallen.has(position) == (suspects.has(NodeId(position)) and not @is_occupied(position))
  }
}

// `fallen` has the position of each fact that's gone, once.
pub spec fn lists_fallen(before: Network, after: Network) -> Bool {
  after.fallen.all_distinct(position => position) and every position: u32 {
    after.fallen.has(position) == (before.is_occupied(position) and not after.is_occupied(position))
  }
}

// No fact has been added, and what was evidence doesn't live on as a claim.
pub spec fn only_loses_facts(before: Network, after: Network) -> Bool {
  after.extent() == before.extent() and every fact: Fact {
    if after.has(fact) {
      before.has(fact) and after.has_evidence(fact) == before.has_evidence(fact)
    }
  }
}

// Whether the rule has a copy that isn't struck.
spec fn Network.spares(self, rule: Rule) -> Bool {
  any id: JustificationId { @rule_of(id) == rule and not @struck.has(id) }
}

// Just the justifications that were struck or lost a premise are gone.
spec fn drops_lost_rules(before: Network, after: Network) -> Bool {
  every rule: Rule {
    after.holds(rule) == (before.spares(rule) and every fact in rule.premises { after.has(fact) })
  }
}

// Just the justifications that lost a premise are gone.
pub spec fn drops_broken_rules(before: Network, after: Network) -> Bool {
  every rule: Rule {
    after.holds(rule) == (before.holds(rule) and every fact in rule.premises { after.has(fact) })
  }
}

proof fn unusable_rules_are_lost(before: Network, after: Network) {
  require before.doubts_match_suspects()
    and only_removes_unusable(before, after)
    and after.is_settled()
  require every id in before.struck { not after.holds_justification(id) }
  claim drops_lost_rules(before, after)

  prove every rule: Rule {
    if after.holds(rule) {
      every fact in rule.premises { after.has(fact) }
    }
  } by {
    held_rules_stand(after, rule)
  }

  prove every id: JustificationId {
    if not before.struck.has(id)
        and before.rule_of(id) is some(rule)
        and every fact in rule.premises { after.has(fact) } {
      after.holds_justification(id)
    }
  } by {
    premises_match_rule(before, id)
  }
}
