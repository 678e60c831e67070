// Moves a claim to the justification that a writer chose, and marks it so that the collector leaves
// it there.
//
// But the collector relies on a claim ranking above its support's premises, and the chosen ones may
// not. So one search goes up from the claim and another down from the premises, in step. If they
// meet, there would be a circle. Otherwise their ranks soon pass one another, and the claims that
// they opened on the way are put in the room between them. Nothing further out is touched.
part of network

pub type ChoiceOutcome = chosen | missing | circular

// Makes the justification with these premises the claim's support. It changes nothing if there's
// none, or if the claim would then be beneath itself.
pub fn Network.choose<T: Owned>(
  edit self,
  fact: Fact,
  premises: [Fact],
  values: Slots<T>,
) -> ChoiceOutcome {
  proved require @is_settled() and @matches(values) and @has(fact) and not @has_evidence(fact)
  claim @is_settled() and keeps_facts_and_rules(old self, self)
  claim (result == :missing) == not (old self).holds(Rule { conclusion: fact, premises })
  claim if result != :missing {
    (result == :circular) == (old self).any_tree_has(premises, fact)
  }

  claim if result != :chosen { identical(self, old self) }
  claim if result == :chosen { @support_of(fact) == premises and @is_chosen(fact) }
  claim every other: Fact {
    other == fact or @is_chosen(other) == (old self).is_chosen(other)
  }

  claim every other: Fact {
    if @has(other) and other != fact { @support_of(other) == (old self).support_of(other) }
  }

  claim never panics except [Network.ranks_are_used_up]
  claim terminates

  node = NodeId(fact.position)
  justification = @find_justification(node, premises, values) else return :missing
  proof premises_match_rule(self, justification)
  proof support_ranks_lower(self, fact)
  if not @rank_above(fact, premises) { return :circular }
  node.support = justification
  node.is_chosen = true
  prove every id: JustificationId { @rule_of(id) == (old self).rule_of(id) }
  :chosen
}

// Starts with the support, so that a claim doesn't change to another copy of what it rests on.
fn Network.find_justification<T: Owned>(
  self,
  node: NodeId,
  premises: [Fact],
  values: Slots<T>,
) -> JustificationId? {
  proved require @is_settled() and @matches(values)
  proved require Int(node) < @nodes.size and @justifies(@nodes[node].support, node)
  claim if result is some(id) {
    @justifies(id, node) and @premises_in(id) == premises
  } else {
    every id: JustificationId {
      if @justifies(id, node) { @premises_in(id) != premises }
    }
  }

  claim if @support_of(@handles[Int(node)]) == premises { result == @nodes[node].support }
  claim never panics
  claim terminates

  @ring_of(node).first_where(id => @premises_of(id, values) == premises)
}

// Gets the claim to rank above the premises. Returns false if one of them rests on it.
fn Network.rank_above(edit self, fact: Fact, premises: [Fact]) -> Bool {
  proved require @is_settled() and @has(fact) and not @has_evidence(fact)
  proved require every premise in premises { @has(premise) }
  claim @is_settled() and only_reranks(old self, self)
  claim if result { @outranks(fact, premises) }
  claim result == not (old self).any_tree_has(premises, fact)
  claim if not result or (old self).outranks(fact, premises) { identical(self, old self) }
  claim never panics except [Network.ranks_are_used_up]
  claim terminates

  proof support_ranks_lower(self, fact)
  proof tree_has_root(self, fact)
  proof lower_trees_lack(self, self, fact)
  node = NodeId(fact.position)
  higher = @premises_not_below(fact, premises)
  top = @top_rank(higher) else return true
  if higher.has(node) { return false }

  var above = @start_search(:up, [node], from: node.rank, to: top)
  var below = @start_search(:down, higher, from: top, to: node.rank)
  prove @all_rest_on(above.found, fact)
  prove if @any_rests_on(below.found, fact) { @any_tree_has(premises, fact) }
  if not @search_for_room(edit above, edit below) { return false }
  prove above.found.has(node)
  prove every premise in premises {
    below.found.has(NodeId(premise.position))
      or @stands_below(NodeId(premise.position), above.start)
  }

  @reorder(above, below)

  // The premises now rank below the claim, which shows that none of them rested on it.
  prove @outranks(fact, premises)
  proof lower_trees_lack(old self, self, fact)
  true
}

fn Network.premises_not_below(self, fact: Fact, premises: [Fact]) -> List<NodeId> {
  proved require @has(fact) and every premise in premises { @has(premise) }
  claim every premise in premises {
    result.has(NodeId(premise.position)) or @rank_of(premise) < @rank_of(fact)
  }

  claim every id in result {
    @stands(id) and premises.has(@handles[Int(id)]) and @nodes[id].rank >= @rank_of(fact)
  }

  claim never panics
  claim terminates

  rank = @nodes[fact.position].rank
  premises.map(premise => NodeId(premise.position)).filter(id => id.rank >= rank)
}

fn Network.top_rank(self, claims: [NodeId]) -> Rank? {
  proved require every node in claims { @stands(node) }
  claim (result is none) == claims.is_empty()
  claim if result is some(top) {
    (every node in claims { @nodes[node].rank <= top })
      and any node in claims { @nodes[node].rank == top }
  }

  claim never panics
  claim terminates

  claims.map(node => node.rank).max()
}

// Takes the two searches on in step, until there's room between them. Returns false if they meet.
fn Network.search_for_room(self, edit above: Search, edit below: Search) -> Bool {
  proved require @is_settled() and @faces(above, below)
  proved require are_apart(above, below) and not above.has_met and not below.has_met
  claim @faces(above, below) and @extends(old above, above) and @extends(old below, below)
  claim result == are_apart(above, below) and if result { has_room_between(above, below) }
  claim never panics
  claim terminates

  proof node_set_fits(self, above.found)
  while not has_room_between(above, below) {
    invariant @faces(above, below) and @extends(old above, above) and @extends(old below, below)
    invariant are_apart(above, below) and not above.has_met and not below.has_met
    invariant above.opened.size <= @nodes.size
    invariant -max_rank <= above.reach <= 2 * max_rank and -max_rank <= below.reach <= 2 * max_rank
    decreases (
      Int(above.reach < above.limit),
      @nodes.size - above.opened.size,
      @height(above.next_premise),
    )

    prove above.reach < above.limit
    @step(edit above, below.found)
    @step(edit below, above.found)
    @scout(edit above, below.found)
    @scout(edit below, above.found)
    if above.has_met or below.has_met { return false }
    proof node_set_fits(self, above.found)
    prove @height(above.next_premise) >= 0
  }

  true
}

// How far the searches have passed one another, up to the gap between new ranks.
fn room_between(above: Search, below: Search) -> Rank { min(above.reach + below.reach, rank_gap) }

// The more claims there are to move, the further apart they have to end up. So where many choices
// crowd into one place, a long search is paid for by the many short ones that it makes room for.
fn has_room_between(above: Search, below: Search) -> Bool {
  places = i128(above.opened.size + below.opened.size + 1)
  room_between(above, below) >= min(places * places, rank_gap)
}

// Spaces the opened claims evenly in the room between the searches, with those from below first.
fn Network.reorder(edit self, above: Search, below: Search) {
  proved require @is_settled() and @faces(above, below)
  proved require are_apart(above, below) and has_room_between(above, below)
  claim @is_settled() and only_reranks(old self, self)
  claim every upper in above.found {
    every node: NodeId {
      if below.found.has(node) or (old self).stands_below(node, above.start) {
        @nodes[node].rank < @nodes[upper].rank
      }
    }
  }

  claim never panics except [Network.ranks_are_used_up]
  claim terminates

  proof opened_can_be_pushed_back(self, above)
  proof opened_can_be_pushed_back(self, below)
  proof opened_are_unlinked(self, above, below)

  // The room may be just beyond the ranks that have been given out.
  _ = @next_rank()
  room = room_between(above, below)
  spacing = room / (above.opened.size + below.opened.size + 1)
  prove spacing > 0 and spacing * above.opened.size + spacing * below.opened.size < room
  @push_back(below, below.reach, spacing)
  @push_back(above, room - below.reach, spacing)
}

// Moves a search's opened claims in its direction, to just short of a level. Each keeps its place
// in their order, and one that's already far enough stays where it is.
fn Network.push_back(edit self, search: Search, end: Rank, spacing: Rank) {
  spec last = end - spacing * search.opened.size

  proved require @is_settled() and @can_push_back(search, end)
  proved require spacing > 0 and -@last_rank <= last and end <= @last_rank
  claim @is_settled() and @last_rank == old @last_rank
  claim pushes_back(old self, self, search.opened, search.direction, last)
  claim never panics
  claim terminates

  direction = search.direction
  var level = end
  for at, node in reverse search.opened {
    invariant level == last + spacing * at and last <= level <= end
    invariant @is_settled() and pushes_back(old self, self, search.opened[at..], direction, level)

    level -= spacing
    if direction.level(node.rank) < level { node.rank = direction.level(level) }
  }
}
