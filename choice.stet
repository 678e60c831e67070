// Moves a claim to the justification that a writer chose, and marks it so that the collector leaves
// it there.
//
// But the collector relies on a claim ranking above its support's premises, and the chosen ones may
// be newer. Then either the claim is raised, with all that rests on it, or those premises are
// lowered, with all that they rest on. One side can be most of the heap, so the two are searched in
// step, and the first to be finished is the one that's reordered.
part of network

pub type ChoiceOutcome = chosen | missing | circular

table Direction | sign: Int {
  up            | 1
  down          | -1
}

// Finds all the claims that rest on some others, or that they rest on, a premise at a time.
type Search {
  found: Set<NodeId>,

  // How many of those have been opened, and the next premise to follow from the last of them.
  opened: Size = 0,
  premise: PremiseId = no_premise,
}

fn Search.is_done(self) -> Bool { @premise == no_premise and @opened == @found.size }

// Makes the justification with these premises the claim's support. It changes nothing if there's
// none, or if the claim would then be beneath itself.
pub fn Network.choose<T: Owned>(
  edit self,
  fact: Fact,
  premises: [Fact],
  values: Slots<T>,
) -> ChoiceOutcome {
  proved require @is_settled() and @matches(values) and @has(fact) and not @has_evidence(fact)
  claim @is_settled() and keeps_facts_and_rules(old self, self)
  claim (result == :missing) == not (old self).holds(Rule { conclusion: fact, premises })
  claim if result != :missing {
    (result == :circular) == (old self).any_tree_has(premises, fact)
  }

  claim if result != :chosen { identical(self, old self) }
  claim if result == :chosen { @support_of(fact) == premises }
  claim every other: Fact {
    if @has(other) and other != fact { @support_of(other) == (old self).support_of(other) }
  }

  claim never panics except [Network.ranks_are_used_up]
  claim terminates

  node = NodeId(fact.position)
  justification = @find_justification(node, premises, values) else return :missing
  proof premises_match_rule(self, justification)
  proof support_is_older(self, fact)
  if not @rank_above(fact, premises) { return :circular }
  node.support = justification
  node.is_chosen = true
  prove every id: JustificationId { @rule_of(id) == (old self).rule_of(id) }
  :chosen
}

// Starts with the support, so that a claim doesn't change to another copy of what it rests on.
fn Network.find_justification<T: Owned>(
  self,
  node: NodeId,
  premises: [Fact],
  values: Slots<T>,
) -> JustificationId? {
  proved require @is_settled() and @matches(values)
  proved require Int(node) < @nodes.size and @justifies(@nodes[node].support, node)
  claim if result is some(id) {
    @justifies(id, node) and @premises_in(id) == premises
  } else {
    every id: JustificationId {
      if @justifies(id, node) { @premises_in(id) != premises }
    }
  }

  claim if @current_premises(node) == premises { result == @nodes[node].support }
  claim never panics
  claim terminates

  spec start = @nodes[node].support
  var justification = node.support
  while @premises_of(justification, values) != premises {
    invariant @justifies(justification, node)
    invariant every id: JustificationId {
      if @justifies(id, node) and @is_passed(start, id, justification) {
        @premises_in(id) != premises
      }
    }

    decreases (Int(justification == start), @laps_left(start, justification), @seat(justification))

    justification = justification.next
    if justification == node.support { return none }
  }

  justification
}

// Gets the claim to rank above the premises. Returns false if one of them rests on it.
fn Network.rank_above(edit self, fact: Fact, premises: [Fact]) -> Bool {
  proved require @is_settled() and @has(fact) and not @has_evidence(fact)
  proved require every premise in premises { @has(premise) }
  claim @is_settled() and only_reranks(old self, self)
  claim if result { @outranks(fact, premises) }
  claim result == not (old self).any_tree_has(premises, fact)
  claim if not result or (old self).outranks(fact, premises) { identical(self, old self) }
  claim never panics except [Network.ranks_are_used_up]
  claim terminates

  proof support_is_older(self, fact)
  proof tree_has_root(self, fact)
  node = NodeId(fact.position)
  newer = premises.map(premise => NodeId(premise.position)).filter(id => id.rank >= node.rank)
  prove every premise in premises {
    newer.has(NodeId(premise.position)) or @rank_of(premise) < @rank_of(fact)
  }

  prove every id in newer {
    @stands(id)
      and premises.has(@handles[Int(id)])
      and @rank_of(@handles[Int(id)]) >= @rank_of(fact)
  }

  proof lower_trees_lack(self, self, fact)
  if newer.is_empty() { return true }

  var above = Search { found: Set.of([node]) }, below = Search { found: Set.of(newer) }
  while not above.is_done() and not below.is_done() {
    invariant @is_searching(above, :up)
      and above.found.has(node)
      and @all_rest_on(above.found, fact)
    invariant @is_searching(below, :down) and every id in newer { below.found.has(id) }
    invariant if @any_rests_on(below.found, fact) { @any_tree_has(premises, fact) }
    decreases (@nodes.size - above.opened, @height(above.premise))

    proof node_set_fits(self, above.found)
    @step_up(edit above)
    @step_down(edit below)
  }

  if above.is_done() {
    if newer.any(premise => above.found.has(premise)) { return false }

    // Nor is an older premise raised with the claim, since it ranks too low to rest on it.
    prove every premise in premises { not above.found.has(NodeId(premise.position)) }
    @reorder(above.found, :up)
  } else {
    if below.found.has(node) { return false }
    @reorder(below.found, :down)
  }

  // The premises now rank below the claim, which shows that none of them rested on it.
  prove @outranks(fact, premises)
  proof lower_trees_lack(old self, self, fact)
  true
}

// Follows one use of a claim that was found, or else opens the next claim.
fn Network.step_up(self, edit search: Search) {
  proved require @is_settled() and @is_searching(search, :up) and not search.is_done()
  claim @is_searching(search, :up) and every node in old search.found { search.found.has(node) }
  claim every fact: Fact {
    if @all_rest_on(old search.found, fact) { @all_rest_on(search.found, fact) }
  }

  claim search.opened > old search.opened
    or (search.opened == old search.opened
      and @height(search.premise) < @height(old search.premise))
  claim never panics

  premise = search.premise
  if premise == no_premise {
    search.premise = search.found.key_at(search.opened).first_use
    search.opened += 1
    return
  }

  user = premise.justification.conclusion
  if user.support == premise.justification {
    proof user_rests_on_the_same(self, premise)
    search.found.add(user)
  }

  search.premise = premise.next_use
}

// Follows one premise of the support of a claim that was found, or else opens the next claim.
fn Network.step_down(self, edit search: Search) {
  proved require @is_settled() and @is_searching(search, :down) and not search.is_done()
  claim @is_searching(search, :down) and every node in old search.found { search.found.has(node) }
  claim every fact: Fact {
    if @any_rests_on(search.found, fact) { @any_rests_on(old search.found, fact) }
  }

  claim never panics

  premise = search.premise
  if premise == no_premise {
    support = search.found.key_at(search.opened).support
    if support != no_justification { search.premise = support.first_premise }
    search.opened += 1
    return
  }

  proof user_rests_on_the_same(self, premise)
  if premise.fact.rank != evidence_rank { search.found.add(premise.fact) }
  search.premise = premise.next_premise
}

// Ranks the claims above all others, or below them, and keeps their order among themselves.
fn Network.reorder(edit self, claims: Set<NodeId>, direction: Direction) {
  proved require @is_settled() and @is_closed(claims, direction)
  claim @is_settled() and only_reranks(old self, self)
  claim every node: NodeId {
    if claims.has(node) {
      direction.sign * @nodes[node].rank > old @last_rank
    } else if Int(node) < @nodes.size {
      @nodes[node].rank == (old self).nodes[node].rank
    }
  }

  claim never panics except [Network.ranks_are_used_up]
  claim terminates

  var in_order = claims.keys()
  in_order.sort_by_int(node => direction.sign * node.rank)
  prove every node: NodeId { in_order.has(node) == claims.has(node) }
  for at, node in in_order {
    invariant only_reranks(old self, self)
      and @last_rank == old @last_rank + at
      and @last_rank < Int.max_value()
    invariant every done in 0..at {
      @nodes[in_order[done]].rank == direction.sign * (old @last_rank + done + 1)
    }

    invariant every other: NodeId {
      if Int(other) < @nodes.size and not claims.has(other) {
        @nodes[other].rank == (old self).nodes[other].rank
      }
    }

    node.rank = direction.sign * @next_rank()
  }
}
