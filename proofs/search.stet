// Says what holds while a choice searches, and why the claims that it opened can be reordered.
part of network

spec fn Network.level_of(self, node: NodeId, direction: Direction) -> Int {
  if Int(node) >= @nodes.size { return 0 }
  if direction == :up { @nodes[node].rank } else { -@nodes[node].rank }
}

// Whether a search comes to this premise when it opens the node.
spec fn Network.leads_from(self, id: PremiseId, node: NodeId, direction: Direction) -> Bool {
  match direction {
    :up => @is_use_of(id, node)
    :down => Int(node) < @nodes.size and @is_premise_of(id, @nodes[node].support)
  }
}

// The fact that a search finds by following the premise.
spec fn Network.far_end(self, id: PremiseId, direction: Direction) -> NodeId {
  require Int(id) < @premises.size

  if direction == :up { @user_of(id) } else { @premises[id].fact }
}

spec fn Network.near_end(self, id: PremiseId, direction: Direction) -> NodeId {
  require Int(id) < @premises.size

  if direction == :up { @premises[id].fact } else { @user_of(id) }
}

// Decreases along the list of premises that a search follows.
spec fn Network.distance(self, id: PremiseId, direction: Direction) -> Int {
  if direction == :up { @height(id) } else { @rest(id).size }
}

// Following the premise would find nothing new.
spec fn Network.is_followed(self, id: PremiseId, search: Search) -> Bool {
  if not @is_support_premise(id) { return true }
  node = @far_end(id, search.direction)
  search.found.has(node) or @level_of(node, search.direction) >= search.limit
}

// Each claim that was found is either waiting, or was opened in its turn.
spec fn Network.sorts_found(self, search: Search) -> Bool {
  Search { direction, start, limit, found, waiting, opened, reach, .. } = search

  are_listed = every node in found {
    @stands(node)
      and start <= @level_of(node, direction) < limit
      and (opened.has(node) or waiting.has(@level_of(node, direction), node))
  }

  wait_beyond = every entry in waiting.entries() {
    found.has(entry.item) and reach <= entry.key and entry.key == @level_of(entry.item, direction)
  }

  are_reached = every node in opened { found.has(node) and @level_of(node, direction) <= reach }

  start <= reach <= limit
    and opened.size + waiting.entries().size == found.size
    and are_listed
    and wait_beyond
    and are_reached
    and @is_in_order(opened, direction)
}

spec fn Network.is_in_order(self, claims: [NodeId], direction: Direction) -> Bool {
  every later in 0..claims.size {
    every earlier in 0..later {
      @level_of(claims[earlier], direction) <= @level_of(claims[later], direction)
    }
  }
}

// Every premise of the opened claims has been followed, up to the next one of the last.
spec fn Network.misses_nothing(self, search: Search) -> Bool {
  Search { direction, opened, reach, next_premise, .. } = search

  is_in_place = next_premise == no_premise
    or (opened.size > 0
      and @leads_from(next_premise, opened[opened.size - 1], direction)
      and @level_of(opened[opened.size - 1], direction) == reach)

  is_in_place and every id: PremiseId {
    if @holds_premise(id) and opened.has(@near_end(id, direction)) {
      @is_followed(id, search)
        or (@holds_premise(next_premise)
          and @near_end(id, direction) == @near_end(next_premise, direction)
          and @distance(id, direction) <= @distance(next_premise, direction))
    }
  }
}

spec fn Network.can_follow(self, id: PremiseId, search: Search) -> Bool {
  @holds_premise(id)
    and search.found.has(@near_end(id, search.direction))
    and @leads_from(id, @near_end(id, search.direction), search.direction)
}

spec fn Network.is_searching(self, search: Search) -> Bool {
  @sorts_found(search)
    and @misses_nothing(search)
    and (search.next_to_scout == no_premise or @can_follow(search.next_to_scout, search))
}

// The search has only found more of what it's looking for.
spec fn Network.extends(self, before: Search, after: Search) -> Bool {
  keeps_found = every node in before.found { after.found.has(node) }

  stays_linked = every fact: Fact {
    if before.direction == :up {
      if @all_rest_on(before.found, fact) { @all_rest_on(after.found, fact) }
    } else {
      if @any_rests_on(after.found, fact) { @any_rests_on(before.found, fact) }
    }
  }

  after.direction == before.direction
    and after.limit == before.limit
    and after.start == before.start
    and keeps_found
    and stays_linked
}

// It has also noticed if any of that is among `others`.
spec fn Network.advances(self, before: Search, after: Search, others: Set<NodeId>) -> Bool {
  meets = any node in after.found { not before.found.has(node) and others.has(node) }
  @extends(before, after) and after.has_met == (before.has_met or meets)
}

// The searches go toward one another, and each may go a gap beyond where the other started.
spec fn Network.faces(self, above: Search, below: Search) -> Bool {
  @is_searching(above)
    and @is_searching(below)
    and above.direction == :up
    and below.direction == :down
    and above.limit == rank_gap - below.start
    and below.limit == rank_gap - above.start
    and -@last_rank <= above.start <= -below.start <= @last_rank
}

spec fn are_apart(above: Search, below: Search) -> Bool {
  every node in above.found { not below.found.has(node) }
}

// What comes next after an opened claim was either opened too, or is at this level or beyond.
spec fn Network.can_push_back(self, search: Search, end: Int) -> Bool {
  Search { direction, opened, .. } = search

  is_closed = every id: PremiseId {
    if @is_support_premise(id) and opened.has(@near_end(id, direction)) {
      opened.has(@far_end(id, direction)) or @level_of(@far_end(id, direction), direction) >= end
    }
  }

  is_closed and @is_in_order(opened, direction) and every node in opened { @stands(node) }
}

// Only these claims have new ranks. They've moved in that direction, to this level or beyond.
spec fn pushes_back(
  before: Network,
  after: Network,
  claims: [NodeId],
  direction: Direction,
  level: Int,
) -> Bool {
  only_reranks(before, after) and every node: NodeId {
    if claims.has(node) {
      after.level_of(node, direction) >= max(before.level_of(node, direction), level)
    } else {
      after.level_of(node, direction) == before.level_of(node, direction)
    }
  }
}

proof fn opened_can_be_pushed_back(network: Network, search: Search) {
  require network.is_settled() and network.is_searching(search)
  claim network.can_push_back(search, search.reach)
}

// One of the two searches would have followed any support that joined what they opened.
proof fn opened_are_unlinked(network: Network, above: Search, below: Search) {
  require network.is_settled() and network.faces(above, below)
  require are_apart(above, below) and above.reach + below.reach > 0
  claim every id: PremiseId {
    if network.is_support_premise(id) and above.opened.has(network.premises[id].fact) {
      not below.opened.has(network.user_of(id))
    }
  }

  // It takes these steps to stay within the prover's limit in a release that imports the package.
  prove every id: PremiseId {
    if network.is_support_premise(id) and above.opened.has(network.premises[id].fact) {
      not below.opened.has(network.user_of(id))
    }
  } by {
    (premise, user) = (network.premises[id].fact, network.user_of(id))
    passed_premise_is_followed(network, above, id)
    passed_premise_is_followed(network, below, id)
    prove network.nodes[premise].rank < network.nodes[user].rank

    // Each end is within the other search's limit, so that search would have found it.
    prove above.found.has(premise) and above.start <= network.nodes[premise].rank
    if below.opened.has(user) {
      // So neither can have followed the premise, though one of them has passed it.
      prove below.found.has(user) and network.nodes[user].rank <= -below.start
      prove not network.is_followed(id, above) and not network.is_followed(id, below)
    }
  }
}

proof fn passed_premise_is_followed(network: Network, search: Search, id: PremiseId) {
  require network.misses_nothing(search) and network.holds_premise(id)
  require network.is_settled() and network.sorts_found(search)

  spec node = network.near_end(id, search.direction)
  claim if search.opened.has(node) and network.level_of(node, search.direction) < search.reach {
    network.is_followed(id, search)
  }
}
