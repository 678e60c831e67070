// Decides which choices a loss ends, once the only rescues left would each move a claim off its
// choice. A choice ends in one of two ways.
//
// It's lost if one of its premises falls, and that isn't known until every rescue has been tried.
// But a rescue by a spare would end a choice, so those are first tried on the side, in a trial.
//
// Or it survives, but leads its claim into a circle. Then the lowest stuck claim gives way.
part of network

type Trial {
  // The suspects that can be built up, if choices are ignored.
  viable: Set<NodeId> = Set(),

  // How far each justification's premises are known to survive, so that a long one is read once.
  progress: Map<JustificationId, PremiseId> = Map(),
}

// The lost choices have to end first, since a claim that's waiting for one of those isn't stuck.
fn Network.rescue_held_back(edit self) {
  proved require @is_between_rescues() and @holds_back_the_rest()
  claim @is_decided() and rescues_some(old self, self) and only_stuck_give_way(old self, self)
  claim never panics except [Network.ranks_are_used_up]
  claim terminates

  viable = @viable_suspects()
  @end_lost_choices(viable)
  @rescue_queued()
  @stuck = proof_only(@suspects.filter(node => not @stands(node)))
  spec waiting = self
  @break_circles()
  proof waiting_claims_are_stuck(old self, waiting, self, viable.keys())
}

// Any claim that's still held back is led into a circle by choices that survive. The lowest gives
// way, which may let the others keep theirs.
fn Network.break_circles(edit self) {
  proved require @is_between_rescues() and @holds_back_the_rest()
  claim @is_decided() and rescues_some(old self, self)
  claim never panics except [Network.ranks_are_used_up]
  claim terminates

  while @held_back.pop() is some(next) {
    invariant @is_between_rescues() and rescues_some(old self, self) and @holds_back_the_rest()
    decreases (@suspect_count(), @held_back.entries().size)

    @try_rescue(next.item)
    @rescue_queued()
  }
}

// Ends each suspect's choice that isn't going to survive, so that a spare can rescue the claim.
fn Network.end_lost_choices(edit self, viable: Set<NodeId>) {
  proved require @is_between_rescues()
  claim @is_between_rescues() and rescues_some(old self, self)
  claim ends_lost_choices(old self, self, viable.keys())
  claim never panics
  claim terminates

  for at in 0..@suspects.size {
    invariant @is_between_rescues() and rescues_some(old self, self)
    invariant every node: NodeId {
      has_ended = @suspects[..at].has(node) and (old self).loses_choice(node, viable.keys())
      @stands(node) == (old self).stands(node)
        and @has_choice(node) == ((old self).has_choice(node) and not has_ended)
    }

    node = @suspects[at]
    if node.is_suspect and node.is_chosen and not @will_survive(node.support, viable) {
      @keep_original(node)
      node.is_chosen = false
      @rescuable.push(node.rank, node)
    }
  }
}

fn Network.will_survive(self, justification: JustificationId, viable: Set<NodeId>) -> Bool {
  proved require @holds_justification(justification)
  claim result == @is_viable(justification, viable.keys())
  claim never panics
  claim terminates

  not @struck.has(justification)
    and @first_missing(justification.first_premise, viable) == no_premise
}

fn Network.viable_suspects(self) -> Set<NodeId> {
  proved require @is_between_rescues()
  claim @is_complete(result.keys()) and @are_needed(result.keys())
  claim never panics
  claim terminates

  proof doubts_match_between_rescues(self)
  var trial = Trial {}
  for at, node in @suspects {
    invariant @is_trying(trial) and trial.progress.is_empty()
    invariant every id: JustificationId {
      if @would_rescue(id) and @suspects[..at].has(@justifications[id].conclusion) {
        trial.viable.has(@justifications[id].conclusion)
      }
    }

    if node.is_suspect and @usable_justification(node) is not none { trial.viable.add(node) }
  }

  var done = 0
  while done < trial.viable.size {
    invariant @is_trying(trial) and 0 <= done <= trial.viable.size
    invariant @has_tried(trial.viable.keys(), trial.viable.keys()[..done], no_premise)
    decreases @nodes.size - done

    proof node_set_fits(self, trial.viable)
    done += 1
    @try_uses(edit trial, done)
  }

  trial.viable
}

// Tries each use of the last of the first few viable suspects.
fn Network.try_uses(self, edit trial: Trial, count: Size) {
  proved require @is_trying(trial) and 0 < count <= trial.viable.size
  proved require @has_tried(trial.viable.keys(), trial.viable.keys()[..count - 1], no_premise)
  claim @is_trying(trial) and trial.extends(old trial)
  claim @has_tried(trial.viable.keys(), trial.viable.keys()[..count], no_premise)
  claim never panics
  claim terminates

  spec done = trial.viable.keys()[..count]
  node = trial.viable.key_at(count - 1)
  var premise = node.first_use
  while premise != no_premise {
    invariant @is_trying(trial) and trial.extends(old trial)
    invariant premise == no_premise or @is_use_of(premise, node)
    invariant @has_tried(trial.viable.keys(), done, premise)
    decreases @height(premise)

    @try_justification(edit trial, premise.justification)
    premise = premise.next_use
  }
}

fn Network.try_justification(self, edit trial: Trial, justification: JustificationId) {
  proved require @is_trying(trial) and @holds_justification(justification)
  claim @is_trying(trial) and trial.extends(old trial)
  claim every node in old trial.viable { trial.viable.has(node) }
  claim @concludes_known(justification, trial.viable.keys())
    or not @is_viable(justification, trial.viable.keys())
  claim never panics
  claim terminates

  if not justification.conclusion.is_suspect or @struck.has(justification) { return }
  from = trial.progress.get(justification) else justification.first_premise
  missing = @first_missing(from, trial.viable)
  trial.progress[justification] = missing
  if missing == no_premise {
    prove @is_viable(justification, trial.viable.keys())
    prove every others: List<NodeId> {
      if @is_complete(others) { @is_viable(justification, others) }
    }

    trial.viable.add(justification.conclusion)
  }
}

// The first of a justification's premises, from this one on, that isn't known to survive.
fn Network.first_missing(self, from: PremiseId, viable: Set<NodeId>) -> PremiseId {
  proved require from == no_premise or @holds_premise(from)
  claim result == no_premise or not @is_known(result, viable.keys())
  claim every id: JustificationId {
    if @is_known_up_to(id, from, viable.keys()) { @is_known_up_to(id, result, viable.keys()) }
  }

  claim never panics
  claim terminates

  var premise = from
  while premise != no_premise and (not premise.fact.is_suspect or viable.has(premise.fact)) {
    invariant premise == no_premise or @holds_premise(premise)
    invariant every id: JustificationId {
      if @is_known_up_to(id, from, viable.keys()) { @is_known_up_to(id, premise, viable.keys()) }
    }

    decreases @rest(premise).size

    premise = premise.next_premise
  }

  premise
}
