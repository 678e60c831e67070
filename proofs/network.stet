// Says what each addition and removal of a cell changes, and what it leaves alone.
part of network

// A new fact takes a node that's vacant, or the next one.
pub spec fn Network.has_place_for(self, fact: Fact) -> Bool {
  fact.position <= @extent() and fact.position < max_count and not @is_occupied(fact.position)
}

pub spec fn Network.accepts(self, premises: [Fact]) -> Bool {
  premises.size > 0 and @has_room(premises.size) and every fact in premises { @has(fact) }
}

// The fact is there now, and every other one is as it was.
pub spec fn adds_fact(before: Network, after: Network, fact: Fact) -> Bool {
  takes_its_place = after.extent() == max(before.extent(), fact.position + 1)
    and every position: u32 {
      after.is_occupied(position) == (before.is_occupied(position) or position == fact.position)
    }

  keeps_others = every other: Fact {
    if other != fact {
      after.has(other) == before.has(other)
        and after.has_evidence(other) == before.has_evidence(other)
    }
  }

  after.has(fact) and takes_its_place and keeps_others
}

pub spec fn adds_rule(before: Network, after: Network, added: Rule) -> Bool {
  every rule: Rule { after.holds(rule) == (before.holds(rule) or rule == added) }
}

pub spec fn keeps_supports(before: Network, after: Network) -> Bool {
  every fact: Fact {
    if before.has(fact) { after.support_of(fact) == before.support_of(fact) }
  }
}

pub spec fn has_same_choices(before: Network, after: Network) -> Bool {
  every fact: Fact { after.is_chosen(fact) == before.is_chosen(fact) }
}

// The premise names the same fact for the same justification.
spec fn keeps_premise(before: Network, after: Network, id: PremiseId) -> Bool {
  before.holds_premise(id)
    and after.is_use_of(id, before.premises[id].fact)
    and after.is_premise_of(id, before.premises[id].justification)
}

// Links have been made or cut, but the facts are the same, with the same ranks and supports.
spec fn only_relinks(before: Network, after: Network) -> Bool {
  keeps_nodes = after.handles == before.handles and every at in 0..before.nodes.size {
    after.nodes[at] == Node { ..before.nodes[at], first_use: after.nodes[at].first_use }
  }

  keeps_justifications = after.justifications.size == before.justifications.size
    and every at in 0..before.justifications.size {
      after.justifications[at].conclusion == before.justifications[at].conclusion
        and after.justifications[at].doubts == before.justifications[at].doubts
    }

  keeps_nodes
    and keeps_justifications
    and after.last_rank == before.last_rank
    and after.suspects == before.suspects
    and identical(after.rescuable, before.rescuable)
    and identical(after.held_back, before.held_back)
}

spec fn Network.has_room_for_justification(self) -> Bool {
  not @vacant_justifications.is_empty() or @justifications.size < max_count
}

// Each justification has a first premise of its own.
proof fn justifications_fit(network: Network) {
  require network.has_supports() and network.has_room(1)
  claim network.has_room_for_justification()

  if network.vacant_justifications.is_empty() {
    prove every at in 0..network.justifications.size {
      network.holds_justification(JustificationId(at))
    }

    prove every at, cell in network.justifications {
      network.is_premise_of(cell.first_premise, JustificationId(at))
    }

    pigeonhole_in_range(
      network.justifications,
      cell => Int(cell.first_premise),
      0,
      network.premises.size,
    )

    // If there are as many justifications as premises, then no premise is vacant either.
    if network.vacant_premises.size > 0 {
      prove not network.holds_premise(network.vacant_premises[0])
    }
  }
}

// The claim has a new justification, with no premises yet. It's the support if there was none.
spec fn opens_justification(
  before: Network,
  after: Network,
  conclusion: NodeId,
  added: JustificationId,
) -> Bool {
  is_new = not before.holds_justification(added)
    and after.justifies(added, conclusion)
    and after.justifications[added].first_premise == no_premise
    and after.justifications[added].doubts == 0

  keeps_others = every id: JustificationId {
    if id != added {
      after.rule_of(id) == before.rule_of(id)
        and if before.holds_justification(id) {
          after.justifies(id, before.justifications[id].conclusion)
            and after.justifications[id].doubts == before.justifications[id].doubts
            and after.justifications[id].first_premise == before.justifications[id].first_premise
        }
    }
  }

  keeps_nodes = after.handles == before.handles and every at in 0..before.nodes.size {
    node = before.nodes[at]
    is_first = at == Int(conclusion) and node.support == no_justification
    after.nodes[at] == Node { ..node, support: if is_first { added } else { node.support } }
  }

  is_new and keeps_others and keeps_nodes and identical(after, Network {
    ..before,
    nodes: after.nodes,
    justifications: after.justifications,
    vacant_justifications: after.vacant_justifications,
    justification_notes: after.justification_notes,
  })
}

// The justification now has these premises, and nothing else has changed.
spec fn lists_premises(
  before: Network,
  after: Network,
  justification: JustificationId,
  facts: [Fact],
) -> Bool {
  is_listed = after.holds_justification(justification)
    and after.rest(after.justifications[justification].first_premise) == facts

  keeps_others = every id: JustificationId {
    id == justification or after.rule_of(id) == before.rule_of(id)
  }

  adds_no_others = every id: PremiseId {
    if after.holds_premise(id) and not after.is_premise_of(id, justification) {
      keeps_premise(before, after, id)
    }
  }

  only_relinks(before, after)
    and after.justification_notes == before.justification_notes
    and is_listed
    and keeps_others
    and adds_no_others
}

// Some justifications have been removed whole, and those that are left are as they were.
spec fn only_removes(before: Network, after: Network) -> Bool {
  keeps_rules = every id: JustificationId {
    if after.holds_justification(id) {
      before.holds_justification(id)
        and after.justifications[id].first_premise == before.justifications[id].first_premise
        and after.rule_of(id) == before.rule_of(id)
    }
  }

  keeps_premises = every id: PremiseId {
    after.holds_premise(id)
        == (before.holds_premise(id)
          and after.holds_justification(before.premises[id].justification))
      and if after.holds_premise(id) {
        keeps_premise(before, after, id) and after.height(id) == before.height(id)
      }
  }

  only_relinks(before, after) and keeps_rules and keeps_premises
}

// The justification has lost its first few premises, and nothing else has changed.
spec fn shortens(before: Network, after: Network, justification: JustificationId) -> Bool {
  keeps_others = every id: JustificationId {
    if id != justification and before.holds_justification(id) {
      after.justifications[id].first_premise == before.justifications[id].first_premise
    }
  }

  keeps_premises = every id: PremiseId {
    if after.holds_premise(id) {
      keeps_premise(before, after, id)
        and after.height(id) == before.height(id)
        and after.rest(id) == before.rest(id)
    } else {
      not before.holds_premise(id) or before.is_premise_of(id, justification)
    }
  }

  only_relinks(before, after)
    and after.justification_notes == before.justification_notes
    and keeps_others
    and keeps_premises
}
