// The collector's second stage. It rescues each suspect that has a justification with no doubts,
// and takes back the doubts which that suspect caused, so that others may be rescued in turn.
part of network

// Rescues each suspect that can be built up from facts that aren't suspects. A circle is never
// rescued from inside, since each of its members waits for another.
fn Network.rescue_suspects(edit self) {
  proved require @is_between_rescues() and @queues_nothing()
  claim @is_decided() and rescues_some(old self, self) and only_stuck_give_way(old self, self)
  claim never panics except [Network.ranks_are_used_up]
  claim terminates

  @stuck = proof_only([])
  @queue_suspects()
  @rescue_queued()
  if not @held_back.is_empty() { @rescue_held_back() }
}

fn Network.queue_suspects(edit self) {
  proved require @is_between_rescues()
  claim @is_between_rescues() and rescues_some(old self, self) and @overlooks_nothing()
  claim never panics
  claim terminates

  for at in 0..@suspects.size {
    // Of the suspects so far, each that could be rescued has been queued.
    invariant every id: JustificationId {
      if @overlooks(id) { not @suspects[..at].has(@justifications[id].conclusion) }
    }

    if @usable_justification(@suspects[at]) is some(justification) { @queue_claim(justification) }
  }
}

// Queues the suspect that this justification could rescue.
fn Network.queue_claim(edit self, justification: JustificationId) {
  proved require @holds_justification(justification)
  claim every node: NodeId {
    is_added = @justifies(justification, node)
    is_held = @is_against_choice(justification)
    @held_back.holds(node) == ((old @held_back).holds(node) or (is_added and is_held))
      and @rescuable.holds(node) == ((old @rescuable).holds(node) or (is_added and not is_held))
  }

  claim never panics
  claim terminates

  node = justification.conclusion
  if node.is_chosen and node.support != justification {
    @held_back.push(node.rank, node)
  } else {
    @rescuable.push(node.rank, node)
  }
}

// Rescues all that can be rescued without ending a choice.
//
// The lowest goes first, so that claims keep their order even if they need new ranks. Otherwise a
// spare that ranked below its claim might not any more, and choosing it would take a search.
fn Network.rescue_queued(edit self) {
  proved require @is_between_rescues() and @overlooks_nothing()
  claim @is_between_rescues() and rescues_some(old self, self) and holds_back_few(old self, self)
  claim @holds_back_the_rest() and ends_no_choice(old self, self)
  claim never panics except [Network.ranks_are_used_up]
  claim terminates

  while @rescuable.pop() is some(next) {
    invariant @is_between_rescues() and rescues_some(old self, self)

    // Every claim that can be rescued is still in one of the queues.
    invariant @overlooks_nothing() and holds_back_few(old self, self)
    invariant ends_no_choice(old self, self)
    decreases (@suspect_count(), @rescuable.entries().size)

    @try_rescue(next.item)
  }
}

// A claim may be queued for each of its justifications, so it may not be a suspect any more.
fn Network.try_rescue(edit self, node: NodeId) {
  proved require @is_between_rescues() and @suspects.has(node)
  claim @is_between_rescues() and rescues_some(old self, self)
  claim every id: JustificationId {
    if @justifies(id, node) { not @would_rescue(id) }
  }

  claim @suspect_count() < (old self).suspect_count() or identical(self, old self)
  claim ends_no_choice(old self, self) or (old self).waits_for_choice(node)
  claim never panics except [Network.ranks_are_used_up]
  claim terminates

  if node.is_suspect and @usable_justification(node) is some(justification) {
    @rescue(justification)
    @take_back_doubts(node)
  }
}

// Prefers the claim's support. It's inlined because most calls stop there.
inline fn Network.usable_justification(self, node: NodeId) -> JustificationId? {
  proved require @has_supports() and @lists_suspects() and @suspects.has(node)
  claim if result is some(id) {
    @justifies(id, node) and @can_use(id)
  } else {
    every id: JustificationId {
      if @justifies(id, node) { not @can_use(id) }
    }
  }

  claim if @can_use(@nodes[node].support) { result == @nodes[node].support }
  claim never panics
  claim terminates

  @ring_of(node).first_where(id => @is_usable(id))
}

fn Network.rescue(edit self, justification: JustificationId) {
  proved require @is_between_rescues() and @would_rescue(justification)
  claim @is_rescuing() and rescues_some(old self, self)
  claim every node: NodeId {
    @stands(node) == ((old self).stands(node) or @justifies(justification, node))
  }

  claim @suspect_count() < (old self).suspect_count()
  claim ends_no_choice(old self, self) or (old self).is_against_choice(justification)
  claim never panics except [Network.ranks_are_used_up]

  // With no doubts, none of its premises is a suspect, so they all rank below a new rank.
  proof doubts_are_premises(self, justification)
  conclusion = justification.conclusion
  @keep_original(conclusion)
  if not @ranks_below(justification, conclusion.rank) { conclusion.rank = @next_rank() }
  if conclusion.support != justification { conclusion.is_chosen = false }
  conclusion.support = justification
  conclusion.is_suspect = false
}

// Takes back the doubts that a rescued claim caused.
fn Network.take_back_doubts(edit self, node: NodeId) {
  proved require @is_rescuing() and @stands(node)
  proved require every id: PremiseId { @is_stale(id) == @is_use_of(id, node) }
  claim @is_between_rescues() and rescues_some(old self, self)
  claim never panics
  claim terminates

  var premise = node.first_use
  while premise != no_premise {
    invariant premise == no_premise or @is_use_of(premise, node)
    invariant every id: PremiseId {
      @is_stale(id) == (@is_use_of(id, node) and @height(id) <= @height(premise))
    }

    decreases @height(premise)

    @take_back_doubt(premise)
    premise = premise.next_use
  }
}

// Takes back one doubt, and queues the claim if that was all that held it back.
fn Network.take_back_doubt(edit self, premise: PremiseId) {
  proved require @is_rescuing() and @is_stale(premise)
  claim @is_rescuing() and rescues_some(old self, self)
  claim every id: PremiseId { @is_stale(id) == ((old self).is_stale(id) and id != premise) }
  claim never panics

  justification = premise.justification
  @doubting = proof_only(@doubting.with_item_at(Int(premise), no_justification))
  justification.doubts -= 1
  if @is_usable(justification) and justification.conclusion.is_suspect {
    @queue_claim(justification)
  }
}
