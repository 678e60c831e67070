// Searches for the claims that are in the way of a choice: up from the claim, through what rests on
// it, or down from the chosen premises, through what they rest on.
part of network

type Direction = up | down

// A rank as a search sees it, so that it's always heading for higher levels.
fn Direction.level(self, rank: Rank) -> Rank {
  if self == :up { rank } else { -rank }
}

// It takes one premise at a time, since a fact may have any number of uses.
type Search {
  direction: Direction,

  // It ignores the claims at this level and beyond.
  limit: Rank,
  found: Set<NodeId> = Set(),

  // It opens the claims that it finds in order of level, and so knows of all those below `reach`.
  waiting: Queue<NodeId> = Queue.new(),
  opened: List<NodeId> = [],
  reach: Rank,
  next_premise: PremiseId = no_premise,

  // A scout goes through the same claims in the order that they were found, and so finds a short
  // circle however many others are ranked within it.
  scouted: Size = 0,
  next_to_scout: PremiseId = no_premise,

  // Whether it has come to a claim that the search in the other direction found.
  has_met: Bool = false,
}

// Starts from these claims, of which none is at a lower level than the rank `from`, and may go up
// to a gap beyond the rank `to`.
fn Network.start_search(
  self,
  direction: Direction,
  claims: [NodeId],
  from: Rank,
  to: Rank,
) -> Search {
  var search = Search {
    direction,
    limit: direction.level(to) + rank_gap,
    reach: direction.level(from),
  }

  for node in claims { @add_found(edit search, node) }
  search
}

fn Network.add_found(self, edit search: Search, node: NodeId) {
  level = search.direction.level(node.rank)
  if level < search.limit and search.found.add(node) { search.waiting.push(level, node) }
}

// Follows one premise of the claim that was opened last, or else opens the next.
fn Network.step(self, edit search: Search, others: Set<NodeId>) {
  if search.next_premise != no_premise {
    search.next_premise = @follow(edit search, search.next_premise, others)
  } else if search.waiting.pop() is some(next) {
    search.opened.push(next.item)
    search.reach = next.key
    search.next_premise = @first_to_follow(next.item, search.direction)
  } else {
    search.reach = search.limit
  }
}

fn Network.scout(self, edit search: Search, others: Set<NodeId>) {
  if search.next_to_scout != no_premise {
    search.next_to_scout = @follow(edit search, search.next_to_scout, others)
  } else if search.scouted < search.found.size {
    search.next_to_scout = @first_to_follow(search.found.key_at(search.scouted), search.direction)
    search.scouted += 1
  }
}

fn Network.first_to_follow(self, node: NodeId, direction: Direction) -> PremiseId {
  match direction {
    :up => node.first_use
    :down => if node.support == no_justification { no_premise } else { node.support.first_premise }
  }
}

// Finds the claim at the far end of a premise, unless that's in a spare. Returns the next premise.
fn Network.follow(self, edit search: Search, premise: PremiseId, others: Set<NodeId>) -> PremiseId {
  user = premise.justification.conclusion
  (node, next) = match search.direction {
    :up => (user, premise.next_use)
    :down => (premise.fact, premise.next_premise)
  }

  if user.support == premise.justification {
    if others.has(node) { search.has_met = true }
    @add_found(edit search, node)
  }

  next
}
