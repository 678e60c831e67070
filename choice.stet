// Moves a claim to the justification that a writer chose. Nothing marks it as chosen, since the
// collector leaves a claim on its support for as long as its tree is whole.
//
// But the collector relies on a claim ranking above its support's premises, and the chosen ones may
// be newer. Then either the claim is raised, with all that rests on it, or those premises are
// lowered, with all that they rest on. One side can be most of the heap, so the two are searched in
// step, and the first to be finished is the one that's reordered.
part of network

pub type ChoiceOutcome = chosen | missing | circular

table Direction | sign: Int {
  up            | 1
  down          | -1
}

// Finds all the claims that rest on some others, or that they rest on, a premise at a time.
type Search {
  found: Set<NodeId>,

  // How many of those have been opened, and the next premise to follow from the last of them.
  opened: Size = 0,
  premise: PremiseId = no_premise,
}

fn Search.is_done(self) -> Bool { @premise == no_premise and @opened == @found.size }

// Makes the justification with these premises the claim's support. It changes nothing if there's
// none, or if the claim would then be beneath itself.
pub fn Network.choose<T: Owned>(
  edit self,
  fact: Fact,
  premises: [Fact],
  values: Slots<T>,
) -> ChoiceOutcome {
  node = NodeId(fact.position)
  justification = @find_justification(node, premises, values) else return :missing
  if not @rank_above(node, premises) { return :circular }
  node.support = justification
  :chosen
}

// Starts with the support, so that a claim doesn't change to another copy of what it rests on.
fn Network.find_justification<T: Owned>(
  self,
  node: NodeId,
  premises: [Fact],
  values: Slots<T>,
) -> JustificationId? {
  var justification = node.support
  while @premises_of(justification, values) != premises {
    justification = justification.next
    if justification == node.support { return none }
  }

  justification
}

// Gets the claim to rank above the premises. Returns false if one of them rests on it.
fn Network.rank_above(edit self, node: NodeId, premises: [Fact]) -> Bool {
  newer = premises.map(fact => NodeId(fact.position)).filter(premise => premise.rank >= node.rank)
  if newer.is_empty() { return true }

  var above = Search { found: Set.of([node]) }, below = Search { found: Set.of(newer) }
  while not above.is_done() and not below.is_done() {
    @step_up(edit above)
    @step_down(edit below)
  }

  if above.is_done() {
    if newer.any(premise => above.found.has(premise)) { return false }
    @reorder(above.found, :up)
  } else {
    if below.found.has(node) { return false }
    @reorder(below.found, :down)
  }

  true
}

// Follows one use of a claim that was found, or else opens the next claim.
fn Network.step_up(self, edit search: Search) {
  premise = search.premise
  if premise == no_premise {
    search.premise = search.found.key_at(search.opened).first_use
    search.opened += 1
    return
  }

  user = premise.justification.conclusion
  if user.support == premise.justification { search.found.add(user) }
  search.premise = premise.next_use
}

// Follows one premise of the support of a claim that was found, or else opens the next claim.
fn Network.step_down(self, edit search: Search) {
  premise = search.premise
  if premise == no_premise {
    search.premise = search.found.key_at(search.opened).support.first_premise
    search.opened += 1
    return
  }

  if premise.fact.rank != evidence_rank { search.found.add(premise.fact) }
  search.premise = premise.next_premise
}

// Ranks the claims above all others, or below them, and keeps their order among themselves.
fn Network.reorder(edit self, claims: Set<NodeId>, direction: Direction) {
  var in_order = claims.keys()
  in_order.sort_by_int(node => direction.sign * node.rank)
  for node in in_order { node.rank = direction.sign * @next_rank() }
}
