// Moves a claim to the justification that a writer chose, and marks it so that the collector leaves
// it there.
//
// But the collector relies on a claim ranking above its support's premises, and the chosen ones may
// not. So one search goes up from the claim and another down from the premises, in step. If they
// meet, there would be a circle. Otherwise their ranks soon pass one another, and the claims that
// they opened on the way are put in the room between them. Nothing further out is touched.
part of network

pub type ChoiceOutcome = chosen | missing | circular

// Makes the justification with these premises the claim's support. It changes nothing if there's
// none, or if the claim would then be beneath itself.
pub fn Network.choose<T: Owned>(
  edit self,
  fact: Fact,
  premises: [Fact],
  values: Slots<T>,
) -> ChoiceOutcome {
  proved require @is_settled() and @matches(values) and @has(fact) and not @has_evidence(fact)
  claim @is_settled() and keeps_facts_and_rules(old self, self)
  claim (result == :missing) == not (old self).holds(Rule { conclusion: fact, premises })
  claim if result != :missing {
    (result == :circular) == (old self).any_tree_has(premises, fact)
  }

  claim if result != :chosen { identical(self, old self) }
  claim if result == :chosen { @support_of(fact) == premises }
  claim every other: Fact {
    if @has(other) and other != fact { @support_of(other) == (old self).support_of(other) }
  }

  claim never panics except [Network.ranks_are_used_up]
  claim terminates

  node = NodeId(fact.position)
  justification = @find_justification(node, premises, values) else return :missing
  proof premises_match_rule(self, justification)
  proof support_is_older(self, fact)
  if not @rank_above(fact, premises) { return :circular }
  node.support = justification
  node.is_chosen = true
  prove every id: JustificationId { @rule_of(id) == (old self).rule_of(id) }
  :chosen
}

// Starts with the support, so that a claim doesn't change to another copy of what it rests on.
fn Network.find_justification<T: Owned>(
  self,
  node: NodeId,
  premises: [Fact],
  values: Slots<T>,
) -> JustificationId? {
  proved require @is_settled() and @matches(values)
  proved require Int(node) < @nodes.size and @justifies(@nodes[node].support, node)
  claim if result is some(id) {
    @justifies(id, node) and @premises_in(id) == premises
  } else {
    every id: JustificationId {
      if @justifies(id, node) { @premises_in(id) != premises }
    }
  }

  claim if @current_premises(node) == premises { result == @nodes[node].support }
  claim never panics
  claim terminates

  spec start = @nodes[node].support
  var justification = node.support
  while @premises_of(justification, values) != premises {
    invariant @justifies(justification, node)
    invariant every id: JustificationId {
      if @justifies(id, node) and @is_passed(start, id, justification) {
        @premises_in(id) != premises
      }
    }

    decreases (Int(justification == start), @laps_left(start, justification), @seat(justification))

    justification = justification.next
    if justification == node.support { return none }
  }

  justification
}

// Gets the claim to rank above the premises. Returns false if one of them rests on it.
fn Network.rank_above(edit self, fact: Fact, premises: [Fact]) -> Bool {
  proved require @is_settled() and @has(fact) and not @has_evidence(fact)
  proved require every premise in premises { @has(premise) }
  claim @is_settled() and only_reranks(old self, self)
  claim if result { @outranks(fact, premises) }
  claim result == not (old self).any_tree_has(premises, fact)
  claim if not result or (old self).outranks(fact, premises) { identical(self, old self) }
  claim never panics except [Network.ranks_are_used_up]
  claim terminates

  node = NodeId(fact.position)
  higher = premises.map(premise => NodeId(premise.position)).filter(id => id.rank >= node.rank)
  top = higher.map(id => id.rank).max() else return true
  if higher.has(node) { return false }

  var above = @start_search(:up, [node], from: node.rank, to: top)
  var below = @start_search(:down, higher, from: top, to: node.rank)
  while not has_room_between(above, below) {
    @step(edit above, below.found)
    @step(edit below, above.found)
    @scout(edit above, below.found)
    @scout(edit below, above.found)
    if above.has_met or below.has_met { return false }
  }

  @reorder(above, below)
  true
}

// How far the searches have passed one another, up to the gap between new ranks.
fn room_between(above: Search, below: Search) -> Rank { min(above.reach + below.reach, rank_gap) }

// The more claims there are to move, the further apart they have to end up. So where many choices
// crowd into one place, a long search is paid for by the many short ones that it makes room for.
fn has_room_between(above: Search, below: Search) -> Bool {
  places = i128(above.opened.size + below.opened.size + 1)
  room_between(above, below) >= min(places * places, rank_gap)
}

// Spaces the opened claims evenly in the room between the searches, with those from below first.
fn Network.reorder(edit self, above: Search, below: Search) {
  // The room may be just beyond the ranks that have been given out.
  _ = @next_rank()
  room = room_between(above, below)
  spacing = room / (above.opened.size + below.opened.size + 1)
  @push_back(below, below.reach, spacing)
  @push_back(above, room - below.reach, spacing)
}

// Moves a search's opened claims in its direction, to just short of a level. Each keeps its place
// in their order, and one that's already far enough stays where it is.
fn Network.push_back(edit self, search: Search, end: Rank, spacing: Rank) {
  direction = search.direction
  var level = end
  for node in reverse search.opened {
    level -= spacing
    if direction.level(node.rank) < level { node.rank = direction.level(level) }
  }
}
