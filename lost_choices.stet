// Tells the choices that a withdrawal has lost from those that are only waiting for a rescue.
//
// A choice is lost if one of its premises falls, and that isn't known until every rescue has been
// tried. But a rescue by a spare would end a choice, so those are first tried here, on the side.
part of network

type Trial {
  // The suspects that can be built up, if choices are ignored.
  viable: Set<NodeId> = Set(),

  // How far each justification's premises are known to survive, so that a long one is read once.
  progress: Map<JustificationId, PremiseId> = Map(),
}

// Ends each suspect's choice that's going to lose a premise, so that a spare can rescue the claim.
fn Network.end_lost_choices(edit self) {
  proved require @is_between_rescues()
  claim @is_between_rescues() and rescues_some(old self, self)
  claim never panics
  claim terminates

  viable = @viable_suspects()
  for at in 0..@suspects.size {
    invariant @is_between_rescues() and rescues_some(old self, self)

    node = @suspects[at]
    if node.is_suspect
        and node.is_chosen
        and @first_missing(node.support.first_premise, viable) != no_premise {
      @keep_original(node)
      node.is_chosen = false
      @rescuable.push(node.rank, node)
    }
  }
}

fn Network.viable_suspects(self) -> Set<NodeId> {
  proved require @is_between_rescues()
  claim never panics
  claim terminates

  var trial = Trial {}
  for node in @suspects {
    invariant @is_trying(trial)

    if node.is_suspect and @usable_justification(node) is not none { trial.viable.add(node) }
  }

  var done = 0
  while done < trial.viable.size {
    invariant @is_trying(trial) and done >= 0
    decreases @nodes.size - done

    proof node_set_fits(self, trial.viable)
    @try_uses(edit trial, trial.viable.key_at(done))
    done += 1
  }

  trial.viable
}

fn Network.try_uses(self, edit trial: Trial, node: NodeId) {
  proved require @is_trying(trial) and trial.viable.has(node)
  claim @is_trying(trial)
  claim never panics
  claim terminates

  var premise = node.first_use
  while premise != no_premise {
    invariant @is_trying(trial) and (premise == no_premise or @is_use_of(premise, node))
    decreases @height(premise)

    @try_justification(edit trial, premise.justification)
    premise = premise.next_use
  }
}

fn Network.try_justification(self, edit trial: Trial, justification: JustificationId) {
  proved require @is_trying(trial) and @holds_justification(justification)
  claim @is_trying(trial)
  claim never panics
  claim terminates

  if not justification.conclusion.is_suspect or @struck.has(justification) { return }
  from = trial.progress.get(justification) else justification.first_premise
  missing = @first_missing(from, trial.viable)
  trial.progress[justification] = missing
  if missing == no_premise { trial.viable.add(justification.conclusion) }
}

// The first of a justification's premises, from this one on, that isn't known to survive.
fn Network.first_missing(self, from: PremiseId, viable: Set<NodeId>) -> PremiseId {
  proved require from == no_premise or @holds_premise(from)
  claim result == no_premise
    or (from != no_premise and @is_premise_of(result, @premises[from].justification))
  claim never panics
  claim terminates

  var premise = from
  while premise != no_premise and (not premise.fact.is_suspect or viable.has(premise.fact)) {
    invariant premise == no_premise
      or (from != no_premise and @is_premise_of(premise, @premises[from].justification))
    decreases @rest(premise).size

    premise = premise.next_premise
  }

  premise
}
