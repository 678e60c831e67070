// Says what holds while suspects are rescued.
part of network

// The claims that stand are soundly supported, and every use of a suspect is doubted.
spec fn Network.is_rescuing(self) -> Bool {
  doubts_all_it_should = every id: PremiseId {
    if @holds_premise(id) and not @stands(@premises[id].fact) { @is_doubted(id) }
  }

  queues_only_suspects = every node: NodeId {
    if @is_queued(node) { @suspects.has(node) }
  }

  keeps_queued_choices = every node: NodeId {
    if @rescuable.holds(node) { not @waits_for_choice(node) }
  }

  @has_supports()
    and @is_ranked()
    and @rests_on_nothing_struck()
    and @counts_doubts()
    and @lists_suspects()
    and doubts_all_it_should
    and queues_only_suspects
    and keeps_queued_choices
}

spec fn Network.is_queued(self, node: NodeId) -> Bool {
  @rescuable.holds(node) or @held_back.holds(node)
}

// The premise is doubted though its fact has been rescued, so that doubt has to be taken back.
spec fn Network.is_stale(self, id: PremiseId) -> Bool {
  @holds_premise(id) and @is_doubted(id) and @stands(@premises[id].fact)
}

spec fn Network.has_no_stale_doubts(self) -> Bool {
  every id: PremiseId { not @is_stale(id) }
}

// What holds before and after each claim is rescued.
spec fn Network.is_between_rescues(self) -> Bool { @is_rescuing() and @has_no_stale_doubts() }

spec fn Network.would_rescue(self, id: JustificationId) -> Bool {
  @can_use(id) and not @stands(@justifications[id].conclusion)
}

// The claim is a suspect, and its choice can't rescue it yet.
spec fn Network.waits_for_choice(self, node: NodeId) -> Bool {
  @has_choice(node) and not @stands(node) and not @can_use(@nodes[node].support)
}

spec fn Network.is_against_choice(self, id: JustificationId) -> Bool {
  if Int(id) >= @justifications.size { return false }
  node = @justifications[id].conclusion
  @has_choice(node) and @nodes[node].support != id
}

// The justification would rescue its claim, which isn't waiting for that.
spec fn Network.overlooks(self, id: JustificationId) -> Bool {
  if not @would_rescue(id) { return false }
  node = @justifications[id].conclusion
  not @rescuable.holds(node) and not (@is_against_choice(id) and @held_back.holds(node))
}

spec fn Network.overlooks_nothing(self) -> Bool {
  every id: JustificationId { not @overlooks(id) }
}

// Any suspect that could still be rescued is held back by its choice.
spec fn Network.holds_back_the_rest(self) -> Bool {
  @overlooks_nothing() and @rescuable.entries().is_empty()
}

// Some claims among the suspects have been rescued, and none that could be is newly overlooked.
spec fn rescues_some(before: Network, after: Network) -> Bool {
  if not keeps_links(before, after) { return false }

  rescues_only_claims = every node: NodeId {
    if after.stands(node) != before.stands(node) {
      after.stands(node)
        and before.suspects.has(node)
        and before.nodes[node].support != no_justification
    }
  }

  moves_only_suspects = every at in 0..before.nodes.size {
    after.nodes[at] == before.nodes[at]
      or (before.suspects.has(NodeId(at)) and not before.stands(NodeId(at)))
  }

  overlooks_no_more = every id: JustificationId {
    if after.overlooks(id) { before.overlooks(id) }
  }

  after.suspects == before.suspects
    and rescues_only_claims
    and moves_only_suspects
    and overlooks_no_more
}

spec fn Network.suspect_count(self) -> Int { @nodes.count(node => node.is_suspect) }

// More claims are only held back when one is rescued, so that can't go on forever.
spec fn holds_back_few(before: Network, after: Network) -> Bool {
  after.suspect_count() < before.suspect_count()
    or (after.suspect_count() == before.suspect_count()
      and identical(after.held_back, before.held_back))
}

// Every suspect that can be rescued has been, and a justification has doubts just if it uses one
// of the others.
spec fn Network.is_decided(self) -> Bool {
  @is_between_rescues() and @queues_nothing() and @overlooks_nothing()
}

spec fn Network.rescues_no_evidence(self) -> Bool {
  every node in @suspects {
    if @stands(node) { @nodes[node].support != no_justification }
  }
}

// A justification has doubts just if it uses a suspect.
spec fn Network.doubts_match_suspects(self) -> Bool {
  doubts_each_use = every id: PremiseId {
    if @holds_premise(id) and not @stands(@premises[id].fact) {
      @justifications[@premises[id].justification].doubts > 0
    }
  }

  doubts_nothing_else = every id: JustificationId {
    if @holds_justification(id) and @justifications[id].doubts > 0 {
      any premise: PremiseId {
        @is_premise_of(premise, id) and not @stands(@premises[premise].fact)
      }
    }
  }

  doubts_each_use and doubts_nothing_else
}

proof fn doubts_match_between_rescues(network: Network) {
  require network.is_between_rescues()
  claim network.doubts_match_suspects()

  prove every id: JustificationId {
    if network.holds_justification(id) {
      (network.justifications[id].doubts == 0) == every premise: PremiseId {
        if network.is_premise_of(premise, id) { network.stands(network.premises[premise].fact) }
      }
    }
  } by {
    doubts_are_premises(network, id)
  }
}
