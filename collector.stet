// Works out what falls with withdrawn evidence and struck justifications. Every loop here follows
// links from a suspect or from what's struck, and none recurses, so a chain can be of any length.
//
// Between withdrawals the network `is_settled`: nothing is a suspect, no justification has doubts,
// and each claim's rank is higher than that of every premise of its support. So following the
// supports down from any claim ends in evidence, and a claim whose support isn't touched needs no
// second look. What holds within each stage is defined in proofs/.
//
// In a large heap most of the time goes in waiting for memory, which the prefetches shorten.
part of network

// Removes the evidence and every claim that can't be built up without it, and lists them in
// `fallen`.
pub fn Network.withdraw(edit self, evidence: [Fact]) {
  proved require @is_settled() and @is_idle() and every fact in evidence { @has_evidence(fact) }
  claim @is_settled() and @is_idle() and only_loses_facts(old self, self)
  claim every fact: Fact {
    @has_evidence(fact) == ((old self).has_evidence(fact) and not evidence.has(fact))
  }

  claim drops_broken_rules(old self, self) and lists_fallen(old self, self)
  claim moves_only_broken_trees(old self, self) and keeps_choices(old self, self)
  claim never panics except [Network.ranks_are_used_up]
  claim terminates

  @decide(evidence)
  spec decided = self

  // No link has been cut yet, so each justification still stands for the same rule.
  prove keeps_links(old self, self)
  prove every id: JustificationId { @rule_of(id) == (old self).rule_of(id) }
  @reclaim_suspects()
  @suspects.clear()
  proof whole_trees_stay(old self, decided, self)
  prove every id: JustificationId {
    if (old self).rule_of(id) is some(rule) { decided.can_use(id) == @holds(rule) }
  } by {
    lost_rules_are_dropped(decided, id)
  }

  proof choices_last(old self, decided, self)
}

// Leaves as suspects just the evidence, and the claims that can't be built up without it and the
// justifications in `struck`. It cuts no link.
fn Network.decide(edit self, evidence: [Fact]) {
  proved require @is_settled() and @suspects.is_empty() and @strikes_held()
  proved require every fact in evidence { @has_evidence(fact) }
  claim @is_decided() and keeps_links(old self, self) and lists_losers(old self, self)
  claim every fact: Fact {
    @has_evidence(fact) == ((old self).has_evidence(fact) and not evidence.has(fact))
  }

  claim suspects_only_dependents(old self, self, evidence)
  claim unseats_only_shaken(old self, self) and @rescues_no_evidence()
  claim only_stuck_give_way(old self, self)
  claim never panics except [Network.ranks_are_used_up]
  claim terminates

  @suspect_evidence(evidence)
  @unseat_struck()
  @spread_suspicion()
  spec suspected = self
  @rescue_suspects()
  proof doomed_choices_are_lost(old self, suspected, self)
}

// A plain withdrawal strikes nothing, so it never has to hash an id.
fn Network.is_usable(self, justification: JustificationId) -> Bool {
  justification.doubts == 0 and (@struck.is_empty() or not @struck.has(justification))
}

// This has to come before any change to a node.
fn Network.keep_original(edit self, node: NodeId) {
  proved require Int(node) < @nodes.size

  if edit @originals is some(originals) { _ = originals.get_or_insert(node, @nodes[node]) }
}

fn Network.suspect(edit self, node: NodeId) {
  proved require Int(node) < @nodes.size

  @keep_original(node)
  node.is_suspect = true
  @suspects.push(node)
  @premises.prefetch(Int(node.first_use))
}

fn Network.suspect_evidence(edit self, evidence: [Fact]) {
  proved require @is_settled() and @suspects.is_empty()
  proved require every fact in evidence { @has_evidence(fact) }
  claim suspects_evidence(old self, self, evidence)
  claim unseats_only_shaken(old self, self)
  claim never panics

  @doubting = proof_only(@premises.map(_ => no_justification))
  for at, fact in evidence {
    invariant suspects_evidence(old self, self, evidence[..at])
    invariant unseats_only_shaken(old self, self)

    node = NodeId(fact.position)
    if not node.is_suspect { @suspect(node) }
  }
}

fn Network.unseat_struck(edit self) {
  proved require @is_suspecting() and @strikes_held()
  claim @is_suspecting() and suspects_more(old self, self) and @rests_on_nothing_struck()
  claim @doubting == old @doubting
  claim unseats_only_shaken(old self, self)
  claim never panics
  claim terminates

  for at in 0..@struck.size {
    invariant @is_suspecting() and suspects_more(old self, self)
    invariant unseats_only_shaken(old self, self)
    invariant every earlier in 0..at { not @is_support(@struck.key_at(earlier)) }

    @unseat(@struck.key_at(at), is_lost: true)
  }
}

// Follows each of the first suspects to the end before it starts on the next. That keeps related
// claims together among the suspects, so that a large withdrawal finds their cells in the cache.
fn Network.spread_suspicion(edit self) {
  proved require @is_suspecting() and @has_spread(0, 0, 0)
  claim @is_suspecting() and suspects_more(old self, self)
  claim unseats_only_shaken(old self, self)
  claim every id: PremiseId {
    if @holds_premise(id) { @is_doubted(id) == not @stands(@premises[id].fact) }
  }

  claim never panics
  claim terminates

  first_count = @suspects.size
  var next_claim = first_count
  for at in 0..first_count {
    invariant @is_suspecting() and suspects_more(old self, self)
    invariant unseats_only_shaken(old self, self)
    invariant next_claim == @suspects.size and @has_spread(at, first_count, next_claim)

    @doubt_uses(@suspects[at])
    while next_claim < @suspects.size {
      invariant @is_suspecting() and suspects_more(old self, self)
      invariant unseats_only_shaken(old self, self)
      invariant first_count <= next_claim <= @suspects.size
        and @has_spread(at + 1, first_count, next_claim)
      decreases @nodes.size - next_claim

      proof suspects_fit(self)
      @doubt_uses(@suspects[next_claim])
      next_claim += 1
    }
  }
}

fn Network.doubt_uses(edit self, suspect: NodeId) {
  proved require @is_suspecting() and @suspects.has(suspect)
  proved require every id: PremiseId {
    if @is_use_of(id, suspect) { not @is_doubted(id) }
  }

  claim @is_suspecting() and suspects_more(old self, self)
  claim unseats_only_shaken(old self, self)
  claim every id: PremiseId {
    @is_doubted(id) == ((old self).is_doubted(id) or @is_use_of(id, suspect))
  }

  claim never panics
  claim terminates

  var premise = suspect.first_use
  while premise != no_premise {
    invariant @is_suspecting() and suspects_more(old self, self)
    invariant premise == no_premise or @is_use_of(premise, suspect)
    invariant every id: PremiseId {
      @is_doubted(id)
        == ((old self).is_doubted(id)
          or (@is_use_of(id, suspect) and @height(id) > @height(premise)))
    }

    decreases @height(premise)

    @premises.prefetch(Int(premise.next_use))
    @doubt(premise)
    premise = premise.next_use
  }
}

// Doubts a justification that uses a suspect, and moves or suspects the claim if it rested on that.
fn Network.doubt(edit self, premise: PremiseId) {
  proved require @is_suspecting() and @holds_premise(premise) and not @is_doubted(premise)
  proved require @suspects.has(@premises[premise].fact)
  claim @is_suspecting() and suspects_more(old self, self)
  claim unseats_only_shaken(old self, self)
  claim every id: PremiseId {
    @is_doubted(id) == ((old self).is_doubted(id) or id == premise)
  }

  claim never panics
  claim terminates

  justification = premise.justification
  @doubting = proof_only(@doubting.with_item_at(Int(premise), justification))
  prove @doubting.count_of(justification) <= @premises.size
  justification.doubts += 1

  // A claim may yet be rescued, but evidence is only suspected if it's withdrawn.
  @unseat(justification, is_lost: premise.fact.support == no_justification)
}

// If a claim rests on this justification, which is no longer usable, moves or suspects that claim.
// One that chose it only moves if it's known to be lost.
//
// A withdrawal takes a fifth longer if this isn't inlined.
inline fn Network.unseat(edit self, justification: JustificationId, is_lost: Bool) {
  proved require @holds_justification(justification)

  conclusion = justification.conclusion
  if conclusion.support == justification and not conclusion.is_suspect {
    @keep_original(conclusion)
    if is_lost { conclusion.is_chosen = false }
    if not conclusion.is_chosen and @older_justification(conclusion) is some(other) {
      conclusion.support = other
    } else {
      @suspect(conclusion)
    }
  }
}

// Looks for another justification whose premises all rank below the claim. None of them can rest on
// the claim, so it can move there without disturbing what rests on it. If one of them is suspected
// later, the search goes on from there, so a withdrawal goes around the ring at most twice.
fn Network.older_justification(self, node: NodeId) -> JustificationId? {
  proved require Int(node) < @nodes.size and @justifies(@nodes[node].support, node)
  claim if result is some(id) {
    @justifies(id, node) and @can_use(id) and @is_below(id, @nodes[node].rank)
  }

  claim never panics
  claim terminates

  var justification = node.support.next
  while justification != node.support {
    invariant @justifies(justification, node)
    decreases (@laps_left(@nodes[node].support, justification), @seat(justification))

    if @is_usable(justification) and @ranks_below(justification, node.rank) { return justification }
    justification = justification.next
  }

  none
}

// Whether every premise ranks below this, and none is a suspect.
fn Network.ranks_below(self, justification: JustificationId, rank: Rank) -> Bool {
  proved require @holds_justification(justification)
  claim result == @is_below(justification, rank)
  claim never panics
  claim terminates

  var premise = justification.first_premise
  while premise != no_premise {
    invariant premise == no_premise or @is_premise_of(premise, justification)
    invariant every id: PremiseId {
      if @is_premise_of(id, justification) and @rest(id).size > @rest(premise).size {
        @stands_below(@premises[id].fact, rank)
      }
    }

    decreases @rest(premise).size

    if premise.fact.is_suspect or premise.fact.rank >= rank { return false }
    premise = premise.next_premise
  }

  true
}

// Clears each suspect that can be built up from facts that aren't suspects. A circle is never
// cleared from inside, since each of its members waits for another.
fn Network.rescue_suspects(edit self) {
  proved require @is_between_rescues() and @queues_nothing()
  claim @is_decided() and rescues_some(old self, self) and only_stuck_give_way(old self, self)
  claim never panics except [Network.ranks_are_used_up]
  claim terminates

  @stuck = proof_only([])
  @queue_suspects()
  @rescue_queued()
  if @held_back.is_empty() { return }

  // A claim may be held back by a choice that's lost anyway, and others may be waiting for it.
  spec tried = self
  viable = @viable_suspects()
  @end_lost_choices(viable)
  @rescue_queued()
  @stuck = proof_only(@suspects.filter(node => not @stands(node)))
  spec waiting = self

  // Any claim that's still held back is led into a circle by choices that survive. The lowest gives
  // way, which may let the others keep theirs.
  while @held_back.pop() is some(next) {
    invariant @is_between_rescues() and rescues_some(waiting, self)
    invariant @overlooks_nothing() and @rescuable.entries().is_empty()
    decreases (@suspect_count(), @held_back.entries().size)

    @try_rescue(next.item)
    @rescue_queued()
  }

  proof waiting_claims_are_stuck(old self, tried, waiting, self, viable.keys())
}

fn Network.queue_suspects(edit self) {
  proved require @is_between_rescues()
  claim @is_between_rescues() and rescues_some(old self, self) and @overlooks_nothing()
  claim never panics
  claim terminates

  for at in 0..@suspects.size {
    // Of the suspects so far, each that could be rescued has been queued.
    invariant every id: JustificationId {
      if @overlooks(id) { not @suspects[..at].has(@justifications[id].conclusion) }
    }

    if @usable_justification(@suspects[at]) is some(justification) { @queue_claim(justification) }
  }
}

// Queues the suspect that this justification could rescue.
fn Network.queue_claim(edit self, justification: JustificationId) {
  proved require @holds_justification(justification)
  claim every node: NodeId {
    is_added = @justifies(justification, node)
    is_held = @is_against_choice(justification)
    @held_back.holds(node) == ((old @held_back).holds(node) or (is_added and is_held))
      and @rescuable.holds(node) == ((old @rescuable).holds(node) or (is_added and not is_held))
  }

  claim never panics
  claim terminates

  node = justification.conclusion
  if node.is_chosen and node.support != justification {
    @held_back.push(node.rank, node)
  } else {
    @rescuable.push(node.rank, node)
  }
}

// Rescues all that can be rescued without ending a choice.
//
// The lowest goes first, so that claims keep their order even if they need new ranks. Otherwise a
// spare that ranked below its claim might not any more, and choosing it would take a search.
fn Network.rescue_queued(edit self) {
  proved require @is_between_rescues() and @overlooks_nothing()
  claim @is_between_rescues() and rescues_some(old self, self) and holds_back_few(old self, self)
  claim @overlooks_nothing() and @rescuable.entries().is_empty() and ends_no_choice(old self, self)
  claim never panics except [Network.ranks_are_used_up]
  claim terminates

  while @rescuable.pop() is some(next) {
    invariant @is_between_rescues() and rescues_some(old self, self)

    // Every claim that can be rescued is still in one of the queues.
    invariant @overlooks_nothing() and holds_back_few(old self, self)
    invariant ends_no_choice(old self, self)
    decreases (@suspect_count(), @rescuable.entries().size)

    @try_rescue(next.item)
  }
}

// A claim may be queued for each of its justifications, so it may not be a suspect any more.
fn Network.try_rescue(edit self, node: NodeId) {
  proved require @is_between_rescues() and @suspects.has(node)
  claim @is_between_rescues() and rescues_some(old self, self)
  claim every id: JustificationId {
    if @justifies(id, node) { not @would_rescue(id) }
  }

  claim @suspect_count() < (old self).suspect_count() or identical(self, old self)
  claim ends_no_choice(old self, self) or (old self).waits_for_choice(node)
  claim never panics except [Network.ranks_are_used_up]
  claim terminates

  if node.is_suspect and @usable_justification(node) is some(justification) {
    @rescue(justification)
    @clear_uses(node)
  }
}

// Prefers the claim's support.
fn Network.usable_justification(self, node: NodeId) -> JustificationId? {
  proved require @has_supports() and @lists_suspects() and @suspects.has(node)
  claim if result is some(id) {
    @justifies(id, node) and @can_use(id)
  } else {
    every id: JustificationId {
      if @justifies(id, node) { not @can_use(id) }
    }
  }

  claim if @can_use(@nodes[node].support) { result == @nodes[node].support }
  claim never panics
  claim terminates

  if node.support == no_justification { return none }

  spec start = @nodes[node].support
  var justification = node.support
  while not @is_usable(justification) {
    invariant @justifies(justification, node)
    invariant every id: JustificationId {
      if @justifies(id, node) and @is_passed(start, id, justification) { not @can_use(id) }
    }

    decreases (Int(justification == start), @laps_left(start, justification), @seat(justification))

    justification = justification.next
    if justification == node.support { return none }
  }

  justification
}

fn Network.rescue(edit self, justification: JustificationId) {
  proved require @is_between_rescues() and @would_rescue(justification)
  claim @is_rescuing() and rescues_some(old self, self)
  claim every node: NodeId {
    @stands(node) == ((old self).stands(node) or @justifies(justification, node))
  }

  claim @suspect_count() < (old self).suspect_count()
  claim ends_no_choice(old self, self) or (old self).is_against_choice(justification)
  claim never panics except [Network.ranks_are_used_up]

  // With no doubts, none of its premises is a suspect, so they all rank below a new rank.
  proof doubts_are_premises(self, justification)
  conclusion = justification.conclusion
  @keep_original(conclusion)
  if not @ranks_below(justification, conclusion.rank) { conclusion.rank = @next_rank() }
  if conclusion.support != justification { conclusion.is_chosen = false }
  conclusion.support = justification
  conclusion.is_suspect = false
}

// Takes back the doubts that a rescued claim caused.
fn Network.clear_uses(edit self, node: NodeId) {
  proved require @is_rescuing() and @stands(node)
  proved require every id: PremiseId { @is_stale(id) == @is_use_of(id, node) }
  claim @is_between_rescues() and rescues_some(old self, self)
  claim never panics
  claim terminates

  var premise = node.first_use
  while premise != no_premise {
    invariant premise == no_premise or @is_use_of(premise, node)
    invariant every id: PremiseId {
      @is_stale(id) == (@is_use_of(id, node) and @height(id) <= @height(premise))
    }

    decreases @height(premise)

    @clear(premise)
    premise = premise.next_use
  }
}

// Takes back one doubt, and queues the claim if that was all that held it back.
fn Network.clear(edit self, premise: PremiseId) {
  proved require @is_rescuing() and @is_stale(premise)
  claim @is_rescuing() and rescues_some(old self, self)
  claim every id: PremiseId { @is_stale(id) == ((old self).is_stale(id) and id != premise) }
  claim never panics

  justification = premise.justification
  @doubting = proof_only(@doubting.with_item_at(Int(premise), no_justification))
  justification.doubts -= 1
  if @is_usable(justification) and justification.conclusion.is_suspect {
    @queue_claim(justification)
  }
}

// Each justification of a fallen claim is struck or has a fallen premise, so this frees those too.
fn Network.reclaim_suspects(edit self) {
  proved require @is_decided() and @strikes_held()
  claim @is_settled() and only_removes(old self, self) and drops_lost_rules(old self, self)
  claim @lists_unrescued(@suspects)
  claim never panics
  claim terminates

  proof decided_doubts_match(self)
  @remove_struck()
  @fallen.clear()
  for at in 0..@suspects.size {
    invariant only_removes_unusable(old self, self) and @lists_unrescued(@suspects[..at])
    invariant every id in @struck { not @holds_justification(id) }
    invariant every id: PremiseId {
      if @holds_premise(id) { not @fallen.has(u32(@premises[id].fact)) }
    }

    node = @suspects[at]
    if not node.is_suspect { continue }
    @remove_uses(node)
    @fallen.push(u32(node))
  }

  prove every id: PremiseId {
    if @holds_premise(id) { @stands(@premises[id].fact) }
  }

  prove every id: JustificationId {
    if @holds_justification(id) { @justifications[id].doubts == 0 }
  } by {
    prove every premise: PremiseId {
      if (old self).is_premise_of(premise, id) {
        @is_premise_of(premise, id) and (old self).stands((old self).premises[premise].fact)
      }
    }
  }

  proof unusable_rules_are_lost(old self, self)
}

fn Network.remove_struck(edit self) {
  proved require @strikes_held()
  claim only_removes_unusable(old self, self)
  claim every id in @struck { not @holds_justification(id) }
  claim never panics
  claim terminates

  for at in 0..@struck.size {
    // Removing one leaves the later ones, so each is still held when its turn comes.
    invariant every other in 0..@struck.size {
      @holds_justification(@struck.key_at(other)) == (other >= at)
    }

    @remove_justification(@struck.key_at(at))
  }
}

fn Network.remove_uses(edit self, node: NodeId) {
  proved require Int(node) < @nodes.size
  proved require every id: PremiseId {
    if @is_use_of(id, node) { @justifications[@premises[id].justification].doubts > 0 }
  }

  claim only_removes_unusable(old self, self) and @fallen == old @fallen
  claim every id: PremiseId { not @is_use_of(id, node) }
  claim never panics
  claim terminates

  while node.first_use != no_premise {
    invariant only_removes_unusable(old self, self)
    decreases @height(@nodes[node].first_use)

    @remove_justification(node.first_use.justification)
  }
}
