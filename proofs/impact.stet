// Says what holds while a notice is carried out.
part of network

pub spec fn Network.is_ready_for<T: Owned>(self, notice: [Entry], values: Slots<T>) -> Bool {
  @is_settled()
    and @is_idle()
    and @matches(values)
    and @agrees_on_kinds()
    and every entry in notice { entry.is_well_formed() }
}

// Just the evidence that the notice names is gone.
pub spec fn withdraws_named(before: Network, after: Network, notice: [Entry]) -> Bool {
  every fact: Fact {
    after.has_evidence(fact) == (before.has_evidence(fact) and not notice.has(:withdraw(fact)))
  }
}

// Just the justifications that the notice strikes, and those that lost a premise, are gone.
pub spec fn drops_named_rules(before: Network, after: Network, notice: [Entry]) -> Bool {
  every rule: Rule {
    after.holds(rule)
      == (before.holds(rule)
        and not strikes(notice, rule)
        and every fact in rule.premises { after.has(fact) })
  }
}

spec fn Network.claim_of(self, id: JustificationId) -> Fact {
  require Int(id) < @justifications.size

  @handles[Int(@justifications[id].conclusion)]
}

spec fn Network.is_named_by(self, id: JustificationId, notice: [Entry]) -> Bool {
  @rule_of(id) is some(rule) and strikes(notice, rule)
}

// `struck` has every copy of each justification that the notice strikes, and no other.
spec fn Network.marks_struck(self, notice: [Entry]) -> Bool {
  every id: JustificationId { @struck.has(id) == @is_named_by(id, notice) }
}

// The notice is decided, and the network still has all that it takes to describe what it had.
spec fn Network.is_assessed<T: Owned>(self, values: Slots<T>) -> Bool {
  names_nodes = every node: NodeId {
    if @stands(node) or @suspects.has(node) { @can_name(node, values) }
  }

  knows_former_supports = every node: NodeId {
    if @original(node) is some(original) {
      Int(node) < @nodes.size
        and if @stands(node) {
          (original.support == no_justification) == (@nodes[node].support == no_justification)
            and (original.support == no_justification or @justifies(original.support, node))
        }
    }
  }

  @is_decided()
    and @strikes_held()
    and @can_name_premises(values)
    and names_nodes
    and knows_former_supports
}

spec fn only_drops_doubts(before: Network, after: Network) -> Bool {
  keeps_cells(before, after) and every at in 0..before.justifications.size {
    after.justifications[at].doubts <= before.justifications[at].doubts
  }
}

// Each claim that loses a justification has a list of just those.
spec fn Network.groups_losses(self, losses: Map<NodeId, List<JustificationId>>) -> Bool {
  only_lost = every node, ids in losses {
    ids.size > 0 and every id in ids { @is_lost(id) and @justifies(id, node) }
  }

  all_lost = every id: JustificationId {
    if @is_lost(id) {
      losses.get(@justifications[id].conclusion) is some(ids) and ids.has(id)
    }
  }

  only_lost and all_lost
}

// The rest is about a network that has been assessed, and whose links are all still there.

// What `support_of` was before the notice.
spec fn Network.former_support_of(self, fact: Fact) -> [Fact] {
  original = @original(NodeId(fact.position)) else return []
  @premises_in(original.support)
}

spec fn Network.describes_move(self, fact: Fact, moved: Move?) -> Bool {
  is_true_move(moved, @is_occupied(fact.position), @former_support_of(fact), @support_of(fact))
}

spec fn Network.falls_or_moves(self, node: NodeId) -> Bool {
  if @stands(node) {
    fact = @handles[Int(node)]
    @former_support_of(fact) != @support_of(fact)
  } else {
    Int(node) < @nodes.size and @suspects.has(node) and @nodes[node].support != no_justification
  }
}

spec fn Network.is_changing(self, node: NodeId) -> Bool {
  @falls_or_moves(node) or any id: JustificationId { @is_lost(id) and @justifies(id, node) }
}

spec fn Network.describes_loss(self, id: JustificationId, loss: Loss) -> Bool {
  loss.premises == @premises_in(id) and loss.was_struck == @struck.has(id) and @lacks_removed(loss)
}

spec fn Network.describes_change(self, change: ClaimChange) -> Bool {
  node = NodeId(change.fact.position)

  each_loss_is_true = every loss in change.lost {
    any id: JustificationId {
      @is_lost(id) and @justifies(id, node) and @describes_loss(id, loss)
    }
  }

  no_loss_is_missing = every id: JustificationId {
    if @is_lost(id) and @justifies(id, node) {
      any loss in change.lost { loss.premises == @premises_in(id) }
    }
  }

  @handles.get(change.fact.position) == change.fact
    and change.fell == not @stands(node)
    and each_loss_is_true
    and no_loss_is_missing
    and @describes_move(change.fact, change.moved)
}

spec fn Network.describes_changes(self, changes: [ClaimChange]) -> Bool {
  each_is_true = every change in changes {
    @is_changing(NodeId(change.fact.position)) and @describes_change(change)
  }

  none_is_missing = every node: NodeId {
    if @is_changing(node) {
      any change in changes { change.fact.position == u32(node) }
    }
  }

  changes.all_distinct(change => change.fact) and each_is_true and none_is_missing
}
