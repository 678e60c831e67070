// Carries out a change notice. The collector decides what falls, and the impact is read off the
// network before any link is cut. So a preview only has ranks, supports and doubts to put back.
part of network

// Withdraws and strikes what the notice names, and reclaims every claim that can't be built up
// without it. Like a withdrawal, it lists what's gone in `fallen`.
pub fn Network.apply<T: Owned>(edit self, notice: [Entry], values: Slots<T>) -> Impact {
  proved require @is_ready_for(notice, values)
  claim @is_settled() and @is_idle() and only_loses_facts(old self, self)
  claim withdraws_named(old self, self, notice) and drops_named_rules(old self, self, notice)
  claim lists_fallen(old self, self) and is_true_impact(old self, self, notice, result)
  claim moves_only_broken_trees(old self, self) and keeps_choices(old self, self)
  claim never panics except [Network.ranks_are_used_up]
  claim terminates

  impact = @assess(notice, values)
  spec assessed = self
  @carry_out(proof_only(old self))
  proof described_changes_are_true(old self, assessed, self, notice, impact.claims)
  impact
}

// Returns what `apply` would, and leaves the network as it was.
pub fn Network.preview<T: Owned>(edit self, notice: [Entry], values: Slots<T>) -> Impact {
  proved require @is_ready_for(notice, values)
  claim identical(self, old self)
  claim never panics except [Network.ranks_are_used_up]
  claim terminates

  last_rank = @last_rank
  impact = @assess(notice, values)
  @drop_doubts()
  @restore_originals()
  @suspects.clear()
  @last_rank = last_rank
  @doubting = proof_only(old @doubting)
  @stuck = proof_only(old @stuck)
  @end_notice()
  impact
}

fn Network.drop_doubts(edit self) {
  proved require @is_decided() and @strikes_held()
  claim only_drops_doubts(old self, self)
  claim every id: JustificationId {
    if @holds_justification(id) { @justifications[id].doubts == 0 }
  }

  claim never panics
  claim terminates

  lost = @lost_justifications().keys()
  for at, justification in lost {
    invariant only_drops_doubts(old self, self)
    invariant every id in lost[..at] { @justifications[id].doubts == 0 }

    justification.doubts = 0
  }
}

fn Network.restore_originals(edit self) {
  proved require every node: NodeId {
    if @original(node) is some(original) {
      Int(node) < @nodes.size and original.first_use == @nodes[node].first_use
    }
  }

  claim @nodes.size == old @nodes.size
  claim every at, node in @nodes { (old self).original(NodeId(at)) == node }
  claim never panics
  claim terminates

  originals = @originals.take() else return
  for changed, original in originals {
    invariant @nodes.size == old @nodes.size and every at, node in @nodes {
      if _rest.has(NodeId(at)) {
        node == (old @nodes)[at]
      } else {
        (old self).original(NodeId(at)) == node
      }
    }

    @nodes[changed] = original
  }
}

// The tables are dropped, since clearing them would cost each later notice the size of the largest.
fn Network.end_notice(edit self) {
  @struck = Set()
  @originals = none
}

// Decides what the notice does, and leaves the suspects for the caller to reclaim or restore.
fn Network.assess<T: Owned>(edit self, notice: [Entry], values: Slots<T>) -> Impact {
  proved require @is_ready_for(notice, values)
  claim @is_assessed(values) and @marks_struck(notice) and withdraws_named(old self, self, notice)
  claim decides(old self, self) and @originals is not none
  claim every node: NodeId { @original(node) == (old self).original(node) }
  claim lists_removed(old self, self, result.removed) and @describes_changes(result.claims)
  claim (old self).lists_skipped(notice, result.skipped)
  claim never panics except [Network.ranks_are_used_up]
  claim terminates

  entries = Set.of(notice)
  @struck = @struck_by(entries, values)
  skipped = @skipped_entries(entries, values)
  @originals = Map<NodeId, Node>()
  @decide(standing_evidence(notice, values))

  removed = @falling().map(node => @handle_of(node, values))
  Impact { removed, claims: @changed_claims(values), skipped }
}

// Once a notice is decided, the suspects that weren't rescued, starting with the evidence.
fn Network.falling(self) -> List<NodeId> {
  proved require @lists_suspects()
  claim every node: NodeId {
    result.has(node) == (@suspects.has(node) and not @stands(node))
  }

  claim every node in result { Int(node) < @nodes.size and @suspects.has(node) }
  claim result.all_distinct(node => node)
  claim never panics

  @suspects.filter(node => node.is_suspect)
}

fn Network.handle_of<T: Owned>(self, node: NodeId, values: Slots<T>) -> Fact {
  proved require @can_name(node, values)
  claim result == @handles[Int(node)]
  claim never panics

  values.fact_at(u32(node))
}

fn standing_evidence<T: Owned>(notice: [Entry], values: Slots<T>) -> List<Fact> {
  claim every fact: Fact {
    result.has(fact) == (notice.has(:withdraw(fact)) and values.get(fact) is not none)
  }

  var evidence = List<Fact>()
  for at, entry in notice {
    invariant every fact: Fact {
      evidence.has(fact) == (notice[..at].has(:withdraw(fact)) and values.get(fact) is not none)
    }

    if entry is :withdraw(fact) and values.get(fact) is not none { evidence.push(fact) }
  }

  evidence
}

// Goes around each claim's ring just once, however many of the entries name that claim.
fn Network.struck_by<T: Owned>(
  self,
  entries: Set<Entry>,
  values: Slots<T>,
) -> Set<JustificationId> {
  proved require @is_ready_for(entries.keys(), values)
  claim every id: JustificationId { result.has(id) == @is_named_by(id, entries.keys()) }
  claim never panics
  claim terminates

  subjects = Set.of(entries.keys().map(entry => entry.subject())).keys()
  var struck = Set<JustificationId>()
  for at, fact in subjects {
    invariant every id: JustificationId {
      struck.has(id) == (@is_named_by(id, entries.keys()) and subjects[..at].has(@claim_of(id)))
    }

    if fact.is_evidence or values.get(fact) is none { continue }
    struck.extend(@named_justifications(NodeId(fact.position), entries, values))
  }

  struck
}

// Lists each of a claim's justifications that the entries name.
fn Network.named_justifications<T: Owned>(
  self,
  node: NodeId,
  entries: Set<Entry>,
  values: Slots<T>,
) -> List<JustificationId> {
  proved require @is_settled() and @matches(values) and @has_ring(node)
  claim every id: JustificationId {
    result.has(id) == (@justifies(id, node) and @is_named_by(id, entries.keys()))
  }

  claim never panics
  claim terminates

  ring = @ring_of(node)
  spec ids = ring.remaining()
  named = ring.filter(id => @is_named(id, entries, values))

  // Without these, the proof takes a long search.
  prove every id in named { ids.has(id) }
  prove every id in ids { named.has(id) == @is_named_by(id, entries.keys()) }
  named
}

// Whether an entry strikes this justification, or retires its claim.
fn Network.is_named<T: Owned>(
  self,
  justification: JustificationId,
  entries: Set<Entry>,
  values: Slots<T>,
) -> Bool {
  proved require @is_settled() and @matches(values) and @holds_justification(justification)
  claim result == @is_named_by(justification, entries.keys())
  claim never panics
  claim terminates

  strike = @strike_of(justification, values)
  entries.has(strike) or entries.has(:retire(strike.subject()))
}

// The entry that names this justification.
fn Network.strike_of<T: Owned>(self, justification: JustificationId, values: Slots<T>) -> Entry {
  proved require @is_settled() and @matches(values) and @holds_justification(justification)
  claim result is :strike(fact, premises)
    and @rule_of(justification) == Rule { conclusion: fact, premises }
  claim never panics
  claim terminates

  :strike(@handle_of(justification.conclusion, values), @premises_of(justification, values))
}

fn Network.skipped_entries<T: Owned>(self, entries: Set<Entry>, values: Slots<T>) -> List<Entry> {
  proved require @is_settled() and @matches(values) and @marks_struck(entries.keys())
  claim @lists_skipped(entries.keys(), result)
  claim never panics
  claim terminates

  found = Set.of(@struck.keys().map(justification => @strike_of(justification, values)))
  prove every id: JustificationId {
    if @struck.has(id) {
      any entry in found {
        entry is :strike(fact, premises) and @rule_of(id) == Rule { conclusion: fact, premises }
      }
    }
  }

  prove every entry in entries {
    if entry is :strike(_, _) { found.has(entry) == @has_target(entry) }
  }

  entries.keys().filter(entry => {
    if entry is :strike(_, _) { not found.has(entry) } else { values.get(entry.subject()) is none }
  })
}

fn Network.changed_claims<T: Owned>(self, values: Slots<T>) -> List<ClaimChange> {
  proved require @is_assessed(values)
  claim @describes_changes(result)
  claim never panics
  claim terminates

  losses = @losses_by_claim()
  var changed = @fallen_or_moved(values)
  changed.extend(losses.keys())
  prove every node: NodeId { changed.has(node) == @is_changing(node) }
  nodes = changed.keys()
  changes = nodes.map(node => @change_of(node, losses.get(node) else [], values))
  prove every at, node in nodes { changes[at].fact.position == u32(node) }

  // Together these reach the prover's limit.
  prove changes.all_distinct(change => change.fact)
  prove every change in changes {
    @is_changing(NodeId(change.fact.position)) and @describes_change(change)
  }

  prove every node in nodes {
    any change in changes { change.fact.position == u32(node) }
  }

  changes
}

fn Network.fallen_or_moved<T: Owned>(self, values: Slots<T>) -> Set<NodeId> {
  proved require @is_assessed(values)
  claim every node: NodeId { result.has(node) == @falls_or_moves(node) }
  claim never panics
  claim terminates

  var claims = Set<NodeId>()
  falling = @falling()
  for at, node in falling {
    invariant every id: NodeId {
      claims.has(id) == (falling[..at].has(id) and @falls_or_moves(id))
    }

    if node.support != no_justification { claims.add(node) }
  }

  originals = @originals else return claims
  for node, _ in originals {
    invariant every id: NodeId {
      claims.has(id) == (@falls_or_moves(id) and not (@stands(id) and _rest.has(id)))
    }

    if @move_of(node, values) is not none { claims.add(node) }
  }

  claims
}

fn Network.losses_by_claim(self) -> Map<NodeId, List<JustificationId>> {
  proved require @is_decided() and @strikes_held()
  claim @groups_losses(result)
  claim never panics
  claim terminates

  lost = @lost_justifications().keys()
  var losses = Map<NodeId, List<JustificationId>>()
  for at, justification in lost {
    invariant every node, ids in losses {
      ids.size > 0 and every id in ids { @is_lost(id) and @justifies(id, node) }
    }

    invariant every id in lost[..at] {
      losses.get(@justifications[id].conclusion) is some(ids) and ids.has(id)
    }

    losses.get_or_insert(justification.conclusion, []).push(justification)
  }

  losses
}

fn Network.change_of<T: Owned>(
  self,
  node: NodeId,
  lost: [JustificationId],
  values: Slots<T>,
) -> ClaimChange {
  proved require @is_assessed(values) and @can_name(node, values)
  proved require every id: JustificationId {
    lost.has(id) == (@is_lost(id) and @justifies(id, node))
  }

  claim result.fact.position == u32(node) and @describes_change(result)
  claim never panics
  claim terminates

  ClaimChange {
    fact: @handle_of(node, values),
    fell: node.is_suspect,
    lost: lost.map(justification => @loss_of(justification, values)),
    moved: @move_of(node, values),
  }
}

// These are found from what fell, since a claim that lost one spare may have any number of others.
fn Network.lost_justifications(self) -> Set<JustificationId> {
  proved require @is_decided() and @strikes_held()
  claim every id: JustificationId { result.has(id) == @is_lost(id) }
  claim never panics
  claim terminates

  proof doubts_match_between_rescues(self)
  falling = @falling()
  var lost = copy @struck
  for at, node in falling {
    invariant every id: JustificationId { lost.has(id) == @is_lost_with(id, falling[..at]) }

    @add_users(edit lost, node)
  }

  lost
}

// Adds each justification that uses the node.
fn Network.add_users(self, edit users: Set<JustificationId>, node: NodeId) {
  proved require Int(node) < @nodes.size
  claim every id: JustificationId {
    users.has(id)
      == ((old users).has(id)
        or any premise: PremiseId { @is_premise_of(premise, id) and @is_use_of(premise, node) })
  }

  claim never panics
  claim terminates

  var premise = node.first_use
  while premise != no_premise {
    invariant premise == no_premise or @is_use_of(premise, node)
    invariant every id: JustificationId {
      users.has(id)
        == ((old users).has(id) or any done: PremiseId {
          @is_premise_of(done, id) and @is_use_of(done, node) and @height(done) > @height(premise)
        })
    }

    decreases @height(premise)

    users.add(premise.justification)
    premise = premise.next_use
  }
}

fn Network.loss_of<T: Owned>(self, justification: JustificationId, values: Slots<T>) -> Loss {
  proved require @can_name_premises(values) and @holds_justification(justification)
  claim @describes_loss(justification, result)
  claim never panics
  claim terminates

  proof premises_match_rule(self, justification)
  premises = @premises_of(justification, values)
  removed = premises.filter(fact => NodeId(fact.position).is_suspect)
  Loss { premises, was_struck: @struck.has(justification), removed }
}

// A claim that now rests on another copy of the same justification hasn't moved.
fn Network.move_of<T: Owned>(self, node: NodeId, values: Slots<T>) -> Move? {
  proved require @is_assessed(values) and Int(node) < @nodes.size
  claim @describes_move(@handles[Int(node)], result)
  claim never panics
  claim terminates

  if node.is_suspect { return none }
  original = try @originals?.get(node)
  if original.support == node.support { return none }

  before = @premises_of(original.support, values)
  after = @premises_of(node.support, values)
  if before == after { none } else { Move { before, after } }
}
