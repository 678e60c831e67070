// Says what it means for an impact to be true, by comparing the network before and after. Then it
// proves that of the impact which was read off the network in between.
part of network

// The impact tells all that changed and nothing else.
pub spec fn is_true_impact(
  before: Network,
  after: Network,
  notice: [Entry],
  impact: Impact,
) -> Bool {
  lists_removed(before, after, impact.removed)
    and lists_changes(before, after, notice, impact.claims)
    and before.lists_skipped(notice, impact.skipped)
}

spec fn lists_removed(before: Network, after: Network, removed: [Fact]) -> Bool {
  removed.all_distinct(fact => fact) and every fact: Fact {
    removed.has(fact) == (before.has(fact) and not after.has(fact))
  }
}

spec fn lists_changes(
  before: Network,
  after: Network,
  notice: [Entry],
  changes: [ClaimChange],
) -> Bool {
  each_is_true = every change in changes {
    has_changed(before, after, change.fact) and is_true_change(before, after, notice, change)
  }

  none_is_missing = every fact: Fact {
    if has_changed(before, after, fact) {
      any change in changes { change.fact == fact }
    }
  }

  changes.all_distinct(change => change.fact) and each_is_true and none_is_missing
}

// The fact is a claim that fell, moved or lost a justification.
spec fn has_changed(before: Network, after: Network, fact: Fact) -> Bool {
  before.has(fact)
    and not before.has_evidence(fact)
    and (not after.has(fact)
      or after.support_of(fact) != before.support_of(fact)
      or any rule: Rule { rule.conclusion == fact and loses(before, after, rule) })
}

spec fn loses(before: Network, after: Network, rule: Rule) -> Bool {
  before.holds(rule) and not after.holds(rule)
}

spec fn is_true_change(
  before: Network,
  after: Network,
  notice: [Entry],
  change: ClaimChange,
) -> Bool {
  fact = change.fact

  each_loss_is_true = every loss in change.lost {
    rule = Rule { conclusion: fact, premises: loss.premises }
    loses(before, after, rule)
      and loss.was_struck == strikes(notice, rule)
      and after.lacks_removed(loss)
  }

  no_loss_is_missing = every rule: Rule {
    if rule.conclusion == fact and loses(before, after, rule) {
      any loss in change.lost { loss.premises == rule.premises }
    }
  }

  change.fell == not after.has(fact)
    and each_loss_is_true
    and no_loss_is_missing
    and is_true_move(change.moved, after.has(fact), before.support_of(fact), after.support_of(fact))
}

// The loss marks as removed just those of its premises that don't stand.
spec fn Network.lacks_removed(self, loss: Loss) -> Bool {
  every fact: Fact {
    loss.removed.has(fact) == (loss.premises.has(fact) and not @has(fact))
  }
}

spec fn is_true_move(moved: Move?, survives: Bool, before: [Fact], after: [Fact]) -> Bool {
  (moved is not none) == (survives and before != after)
    and if moved is some(move) { move.before == before and move.after == after }
}

spec fn Network.lists_skipped(self, notice: [Entry], skipped: [Entry]) -> Bool {
  skipped.all_distinct(entry => entry) and every entry: Entry {
    skipped.has(entry) == (notice.has(entry) and not @has_target(entry))
  }
}

// Whether the entry has something to act on.
spec fn Network.has_target(self, entry: Entry) -> Bool {
  match entry {
    :withdraw(fact) | :retire(fact) => @has(fact)
    :strike(fact, premises) => @holds(Rule { conclusion: fact, premises })
  }
}

// The assessed network also knows which justifications the notice struck, and each claim's old
// support.
spec fn Network.remembers(self, before: Network, notice: [Entry]) -> Bool {
  @marks_struck(notice) and every fact: Fact { @former_support_of(fact) == before.support_of(fact) }
}

proof fn described_changes_are_true(
  before: Network,
  assessed: Network,
  after: Network,
  notice: [Entry],
  changes: [ClaimChange],
) {
  require lies_between(before, assessed, after) and assessed.remembers(before, notice)
  require assessed.describes_changes(changes)
  claim lists_changes(before, after, notice, changes)

  prove every change in changes { is_true_change(before, after, notice, change) } by {
    described_change_is_true(before, assessed, after, notice, change)
  }

  prove every fact: Fact {
    has_changed(before, after, fact)
      == (before.handles.get(fact.position) == fact and assessed.is_changing(NodeId(fact.position)))
  } by {
    changing_claims_change(before, assessed, after, notice, fact)
  }
}

proof fn described_change_is_true(
  before: Network,
  assessed: Network,
  after: Network,
  notice: [Entry],
  change: ClaimChange,
) {
  require lies_between(before, assessed, after) and assessed.remembers(before, notice)
  require assessed.describes_change(change)
  claim is_true_change(before, after, notice, change)
}

proof fn changing_claims_change(
  before: Network,
  assessed: Network,
  after: Network,
  notice: [Entry],
  fact: Fact,
) {
  require lies_between(before, assessed, after) and assessed.remembers(before, notice)
  claim has_changed(before, after, fact)
    == (before.handles.get(fact.position) == fact and assessed.is_changing(NodeId(fact.position)))
}
