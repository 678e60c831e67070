// Says what holds while a notice is carried out.
part of network

pub spec fn Network.is_ready_for<T: Owned>(self, notice: [Entry], values: Slots<T>) -> Bool {
  @is_settled()
    and @is_idle()
    and @matches(values)
    and @agrees_on_kinds()
    and every entry in notice { entry.is_well_formed() }
}

// Just the evidence that the notice names is gone.
pub spec fn withdraws_named(before: Network, after: Network, notice: [Entry]) -> Bool {
  every fact: Fact {
    after.has_evidence(fact) == (before.has_evidence(fact) and not notice.has(:withdraw(fact)))
  }
}

// Just the justifications that the notice strikes, and those that lost a premise, are gone.
pub spec fn drops_named_rules(before: Network, after: Network, notice: [Entry]) -> Bool {
  every rule: Rule {
    after.holds(rule)
      == (before.holds(rule)
        and not strikes(notice, rule)
        and every fact in rule.premises { after.has(fact) })
  }
}

spec fn Network.claim_of(self, id: JustificationId) -> Fact {
  require Int(id) < @justifications.size

  @handles[Int(@justifications[id].conclusion)]
}

spec fn Network.is_named_by(self, id: JustificationId, notice: [Entry]) -> Bool {
  @rule_of(id) is some(rule) and strikes(notice, rule)
}

// `struck` has every copy of each justification that the notice strikes, and no other.
spec fn Network.marks_struck(self, notice: [Entry]) -> Bool {
  every id: JustificationId { @struck.has(id) == @is_named_by(id, notice) }
}

// Whether the justification is struck, or uses one of these facts.
spec fn Network.is_lost_with(self, id: JustificationId, fallen: [NodeId]) -> Bool {
  @struck.has(id) or any premise: PremiseId {
    @is_premise_of(premise, id) and fallen.has(@premises[premise].fact)
  }
}

// The notice is decided, and the network still has all that it takes to describe what it had.
spec fn Network.is_assessed<T: Owned>(self, values: Slots<T>) -> Bool {
  names_nodes = every node: NodeId {
    if @stands(node) or @suspects.has(node) { @can_name(node, values) }
  }

  knows_former_supports = every node: NodeId {
    if @original(node) is some(original) {
      Int(node) < @nodes.size
        and if @stands(node) {
          (original.support == no_justification) == (@nodes[node].support == no_justification)
            and (original.support == no_justification or @justifies(original.support, node))
        }
    }
  }

  @is_decided()
    and @strikes_held()
    and @can_name_premises(values)
    and names_nodes
    and knows_former_supports
}

spec fn only_drops_doubts(before: Network, after: Network) -> Bool {
  keeps_cells(before, after) and every at in 0..before.justifications.size {
    after.justifications[at].doubts <= before.justifications[at].doubts
  }
}

spec fn Network.is_lost(self, id: JustificationId) -> Bool {
  @holds_justification(id) and not @can_use(id)
}

// Each claim that loses a justification has a list of just those.
spec fn Network.groups_losses(self, losses: Map<NodeId, List<JustificationId>>) -> Bool {
  only_lost = every node, ids in losses {
    ids.size > 0 and every id in ids { @is_lost(id) and @justifies(id, node) }
  }

  all_lost = every id: JustificationId {
    if @is_lost(id) {
      losses.get(@justifications[id].conclusion) is some(ids) and ids.has(id)
    }
  }

  only_lost and all_lost
}
