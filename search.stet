// Searches for the claims that are in the way of a choice: up from the claim, through what rests on
// it, or down from the chosen premises, through what they rest on.
part of network

type Direction = up | down

// A rank as a search sees it, so that it's always heading for higher levels.
fn Direction.level(self, rank: Rank) -> Rank {
  if self == :up { rank } else { -rank }
}

// It takes one premise at a time, since a fact may have any number of uses.
type Search {
  direction: Direction,

  // It starts at one level, and ignores the claims at the other and beyond.
  start: ProofOnly<Rank>,
  limit: Rank,
  found: Set<NodeId> = Set(),

  // It opens the claims that it finds in order of level, and so knows of all those below `reach`.
  waiting: Queue<NodeId> = Queue.new(),
  opened: List<NodeId> = [],
  reach: Rank,
  next_premise: PremiseId = no_premise,

  // A scout goes through the same claims in the order that they were found, and so finds a short
  // circle however many others are ranked within it.
  scouted: Size = 0,
  next_to_scout: PremiseId = no_premise,

  // Whether it has come to a claim that the search in the other direction found.
  has_met: Bool = false,
}

// Starts from these claims, of which none is at a lower level than the rank `from`, and may go up
// to a gap beyond the rank `to`.
fn Network.start_search(
  self,
  direction: Direction,
  claims: [NodeId],
  from: Rank,
  to: Rank,
) -> Search {
  proved require @is_settled()
    and -@last_rank <= from <= @last_rank
    and -@last_rank <= to <= @last_rank
  proved require claims.size > 0 and every node in claims {
    @stands(node) and direction.level(from) <= @level_of(node, direction) <= direction.level(to)
  }

  claim @is_searching(result) and every node: NodeId { result.found.has(node) == claims.has(node) }
  claim result.direction == direction and not result.has_met
  claim result.start == direction.level(from) and result.limit == direction.level(to) + rank_gap
  claim never panics
  claim terminates

  var search = Search {
    direction,
    start: proof_only(direction.level(from)),
    limit: direction.level(to) + rank_gap,
    reach: direction.level(from),
  }

  for node in claims { _ = @add_found(edit search, node) }

  search
}

// Returns false if the claim was already found, or is beyond the limit.
fn Network.add_found(self, edit search: Search, node: NodeId) -> Bool {
  spec is_within = @level_of(node, old search.direction) < old search.limit

  proved require @has_supports() and @sorts_found(search) and @stands(node)
  proved require search.found.has(node) or @level_of(node, search.direction) >= search.reach
  claim @sorts_found(search) and result == (is_within and not (old search.found).has(node))
  claim every id: NodeId {
    search.found.has(id) == ((old search.found).has(id) or (id == node and is_within))
  }

  claim never panics
  claim terminates

  level = search.direction.level(node.rank)
  is_new = level < search.limit and search.found.add(node)
  if is_new { search.waiting.push(level, node) }
  is_new
}

// Follows one premise of the claim that was opened last, or else opens the next.
fn Network.step(self, edit search: Search, others: Set<NodeId>) {
  proved require @is_settled() and @is_searching(search)
  claim @is_searching(search) and @advances(old search, search, others)
  claim search.reach == search.limit
    or search.opened.size > old search.opened.size
    or (search.opened.size == old search.opened.size
      and @distance(search.next_premise, search.direction)
        < @distance(old search.next_premise, search.direction))
  claim never panics
  claim terminates

  if search.next_premise != no_premise {
    search.next_premise = @follow(edit search, search.next_premise, others)
  } else if search.waiting.pop() is some(next) {
    search.opened.push(next.item)
    search.reach = next.key
    search.next_premise = @first_to_follow(next.item, search.direction)
  } else {
    search.reach = search.limit
  }
}

fn Network.scout(self, edit search: Search, others: Set<NodeId>) {
  proved require @is_settled() and @is_searching(search)
  claim @is_searching(search) and @advances(old search, search, others)
  claim search.opened == old search.opened and search.reach == old search.reach
  claim search.next_premise == old search.next_premise
  claim never panics
  claim terminates

  if search.next_to_scout != no_premise {
    search.next_to_scout = @follow(edit search, search.next_to_scout, others)
  } else if search.scouted < search.found.size {
    search.next_to_scout = @first_to_follow(search.found.key_at(search.scouted), search.direction)
    search.scouted += 1
  }
}

fn Network.first_to_follow(self, node: NodeId, direction: Direction) -> PremiseId {
  match direction {
    :up => node.first_use
    :down => if node.support == no_justification { no_premise } else { node.support.first_premise }
  }
}

// Finds the claim at the far end of a premise, unless that's in a spare. Returns the next premise.
fn Network.follow(self, edit search: Search, premise: PremiseId, others: Set<NodeId>) -> PremiseId {
  spec direction = old search.direction

  proved require @is_settled() and @is_searching(search) and @can_follow(premise, search)
  claim @is_searching(search) and @advances(old search, search, others)
  claim @is_followed(premise, search)
  claim result
    == if direction == :up { @premises[premise].next_use } else { @premises[premise].next_premise }
  claim never panics
  claim terminates

  user = premise.justification.conclusion
  (node, next) = match search.direction {
    :up => (user, premise.next_use)
    :down => (premise.fact, premise.next_premise)
  }

  if user.support == premise.justification {
    proof user_rests_on_the_same(self, premise)
    if @add_found(edit search, node) and others.has(node) { search.has_met = true }
  }

  next
}
