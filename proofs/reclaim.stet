// Says what holds while the remaining suspects are reclaimed.
part of network

spec fn only_removes_unusable(before: Network, after: Network) -> Bool {
  only_removes(before, after) and every id: JustificationId {
    if before.can_use(id) { after.holds_justification(id) }
  }
}

// `fallen` has the position of each of these suspects that wasn't rescued, once.
spec fn Network.lists_unrescued(self, suspects: [NodeId]) -> Bool {
  @fallen.all_distinct(position => position) and every position: u32 {
    @fallen.has(position) == (suspects.has(NodeId(position)) and not @is_occupied(position))
  }
}

// Whether the rule has a copy that isn't struck.
spec fn Network.spares(self, rule: Rule) -> Bool {
  any id: JustificationId { @rule_of(id) == rule and not @struck.has(id) }
}

// Just the justifications that were struck or lost a premise are gone.
spec fn drops_lost_rules(before: Network, after: Network) -> Bool {
  every rule: Rule {
    after.holds(rule) == (before.spares(rule) and every fact in rule.premises { after.has(fact) })
  }
}

proof fn unusable_rules_are_lost(before: Network, after: Network) {
  require before.doubts_match_suspects()
    and only_removes_unusable(before, after)
    and after.is_settled()
  require every id in before.struck { not after.holds_justification(id) }
  claim drops_lost_rules(before, after)

  prove every rule: Rule {
    if after.holds(rule) {
      every fact in rule.premises { after.has(fact) }
    }
  } by {
    held_rules_stand(after, rule)
  }

  prove every id: JustificationId {
    if not before.struck.has(id)
        and before.rule_of(id) is some(rule)
        and every fact in rule.premises { after.has(fact) } {
      after.holds_justification(id)
    }
  } by {
    premises_match_rule(before, id)
  }
}

// A justification can't be used just when its rule is struck or loses a premise.
proof fn lost_rules_are_dropped(assessed: Network, id: JustificationId) {
  require assessed.is_decided() and assessed.holds_justification(id)
  claim assessed.can_use(id)
    == (not assessed.struck.has(id)
      and every fact in assessed.premises_in(id) { assessed.has(fact) })

  doubts_match_between_rescues(assessed)
  premises_match_rule(assessed, id)
}
