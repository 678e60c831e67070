// Proves that a trial finds just the suspects that go on to be rescued, and that the only other
// choices to end are those of stuck claims.
part of network

spec fn Network.is_known(self, id: PremiseId, viable: [NodeId]) -> Bool {
  Int(id) < @premises.size and (@stands(@premises[id].fact) or viable.has(@premises[id].fact))
}

// The justification could be used if these suspects were rescued.
spec fn Network.is_viable(self, id: JustificationId, viable: [NodeId]) -> Bool {
  @holds_justification(id) and not @struck.has(id) and every premise: PremiseId {
    if @is_premise_of(premise, id) { @is_known(premise, viable) }
  }
}

spec fn Network.concludes_known(self, id: JustificationId, viable: [NodeId]) -> Bool {
  Int(id) < @justifications.size
    and (@stands(@justifications[id].conclusion) or viable.has(@justifications[id].conclusion))
}

// Rescuing these suspects would let no other be rescued.
spec fn Network.is_complete(self, viable: [NodeId]) -> Bool {
  every id: JustificationId {
    if @is_viable(id, viable) { @concludes_known(id, viable) }
  }
}

// Any rescue that's complete has these suspects too.
spec fn Network.are_needed(self, viable: [NodeId]) -> Bool {
  every others: List<NodeId> {
    if @is_complete(others) {
      every node in viable { others.has(node) }
    }
  }
}

// Each premise that comes before this one in the justification is known to survive.
spec fn Network.is_known_up_to(
  self,
  id: JustificationId,
  end: PremiseId,
  viable: [NodeId],
) -> Bool {
  (end == no_premise or @is_premise_of(end, id)) and every premise: PremiseId {
    if @is_premise_of(premise, id) and @rest(premise).size > @rest(end).size {
      @is_known(premise, viable)
    }
  }
}

spec fn Network.is_trying(self, trial: Trial) -> Bool {
  viable = trial.viable.keys()
  @are_needed(viable)
    and (every node in viable { Int(node) < @nodes.size })
    and every id, end in trial.progress { @is_known_up_to(id, end, viable) }
}

// Each justification whose claim isn't known to survive is waiting for a suspect. That isn't one of
// those that are `done`, unless it's this use of one, or a later one in the same list.
spec fn Network.has_tried(self, viable: [NodeId], done: [NodeId], next: PremiseId) -> Bool {
  every id: JustificationId {
    if @holds_justification(id) and not @struck.has(id) and not @concludes_known(id, viable) {
      any premise: PremiseId {
        @is_premise_of(premise, id) and (not @is_known(premise, done) or @is_to_come(premise, next))
      }
    }
  }
}

spec fn Network.is_to_come(self, id: PremiseId, next: PremiseId) -> Bool {
  @holds_premise(next) and @is_use_of(id, @premises[next].fact) and @height(id) <= @height(next)
}

spec fn Trial.extends(self, before: Trial) -> Bool {
  before.viable.size <= @viable.size
    and @viable.keys()[..before.viable.size] == before.viable.keys()
}

proof fn viable_are_rescued(before: Network, decided: Network, viable: [NodeId]) {
  require before.is_between_rescues() and before.is_complete(viable) and before.are_needed(viable)
  require decided.is_decided() and rescues_some(before, decided)
  claim every id: JustificationId { decided.can_use(id) == before.is_viable(id, viable) }

  doubts_match_between_rescues(decided)
  rescued = before.suspects.filter(node => decided.stands(node))
  prove every node: NodeId {
    decided.stands(node) == (before.stands(node) or rescued.has(node))
  }

  prove every id: JustificationId { decided.can_use(id) == before.is_viable(id, rescued) }
  prove before.is_complete(rescued)
  prove every node in rescued { before.stands(node) or viable.has(node) } by {
    rescued_claim_is_viable(before, decided, viable, node)
  }
}

proof fn rescued_claim_is_viable(
  before: Network,
  decided: Network,
  viable: [NodeId],
  node: NodeId,
) {
  require before.is_complete(viable) and decided.is_rescuing() and rescues_some(before, decided)
  require decided.stands(node)
  decreases decided.nodes[node].rank - evidence_rank
  claim before.stands(node) or viable.has(node)

  if not before.stands(node) {
    support = decided.nodes[node].support
    prove every premise: PremiseId {
      if before.is_premise_of(premise, support) { before.is_known(premise, viable) }
    } by {
      rescued_claim_is_viable(before, decided, viable, before.premises[premise].fact)
    }
  }
}

spec fn Network.loses_choice(self, node: NodeId, viable: [NodeId]) -> Bool {
  Int(node) < @nodes.size
    and @suspects.has(node)
    and not @stands(node)
    and not @is_viable(@nodes[node].support, viable)
}

// Just the suspects whose choices aren't viable have lost them.
spec fn ends_lost_choices(before: Network, after: Network, viable: [NodeId]) -> Bool {
  every node: NodeId {
    after.has_choice(node) == (before.has_choice(node) and not before.loses_choice(node, viable))
  }
}

spec fn can_keep_choice(before: Network, decided: Network, node: NodeId) -> Bool {
  before.has_choice(node) and decided.can_use(before.nodes[node].support)
}

// Only stuck claims have given up choices that survive, and each needed another to be built first.
spec fn only_stuck_give_way(before: Network, decided: Network) -> Bool {
  were_stuck = every node: NodeId {
    if can_keep_choice(before, decided, node) and not decided.has_choice(node) {
      decided.stuck.has(node)
    }
  }

  wait_for_one_another = every id: JustificationId {
    if decided.can_use(id) {
      node = decided.justifications[id].conclusion
      if decided.stuck.has(node)
          and (not can_keep_choice(before, decided, node) or id == before.nodes[node].support) {
        any premise: PremiseId {
          decided.is_premise_of(premise, id) and decided.stuck.has(decided.premises[premise].fact)
        }
      }
    }
  }

  were_stuck and wait_for_one_another and every node in decided.stuck { decided.suspects.has(node) }
}

// `tried` is when the trial was made, and `waiting` is when only stuck claims were left to rescue.
proof fn waiting_claims_are_stuck(
  tried: Network,
  waiting: Network,
  decided: Network,
  viable: [NodeId],
) {
  require tried.is_between_rescues() and tried.is_complete(viable) and tried.are_needed(viable)
  require rescues_some(tried, waiting) and ends_lost_choices(tried, waiting, viable)
  require waiting.is_between_rescues() and waiting.holds_back_the_rest()
  require rescues_some(waiting, decided) and decided.is_decided()
  require every node: NodeId {
    decided.stuck.has(node) == (waiting.suspects.has(node) and not waiting.stands(node))
  }

  claim only_stuck_give_way(tried, decided)

  viable_are_rescued(tried, decided, viable)
  doubts_match_between_rescues(waiting)
  prove every node: NodeId {
    if can_keep_choice(tried, decided, node) { waiting.has_choice(node) }
  }

  prove every node in decided.stuck {
    if waiting.has_choice(node) { can_keep_choice(tried, decided, node) }
  }
}

// A choice that was doomed from the start can't be kept, so it makes no difference that it ended.
proof fn doomed_choices_are_lost(before: Network, suspected: Network, decided: Network) {
  require keeps_links(before, suspected) and ends_only_doomed_choices(before, suspected)
  require rescues_some(suspected, decided) and decided.is_decided()
  require only_stuck_give_way(suspected, decided)
  claim only_stuck_give_way(before, decided)

  doubts_match_between_rescues(decided)

  // Nothing rescues evidence, or takes back a strike.
  prove every id: JustificationId {
    if suspected.is_doomed(id) { not decided.can_use(id) }
  }
}
