// Records which facts rest on which. There are three kinds of cell, each of a fixed size, so a cell
// that's freed can always be reused, and each link is made or cut in constant time.
//
// A fact's node has the position that its handle gives. The caller checks the handles.
part choice
part collector
part impact
part lost_choices
part reclaim
part rescue
part ring
part search
part suspicion
part tree

// What holds while this file or one of those runs, and the lemmas that it needs, under the same
// name.
part proofs/choice
part proofs/collector
part proofs/impact
part proofs/lost_choices
part proofs/network
part proofs/reclaim
part proofs/rescue
part proofs/ring
part proofs/search
part proofs/suspicion
part proofs/tree

// What all of the proofs build on.
part proofs/shared/links
part proofs/shared/settled
part proofs/shared/terms

// Each of these states and proves one promise to the package's users.
part proofs/promises/choices_last
part proofs/promises/survivors
part proofs/promises/true_impacts
part proofs/promises/whole_trees_stay

import ./ledger { Depth, Ledger, Rule }
import ./notice { ClaimChange, Entry, Impact, Loss, Move, strikes }
import ./outline {
  Basis, TreeRow, children, has_no_circle, is_beneath, is_outline, is_sound_tree, unfolds,
}
import ./queue { Queue }
import ./slots { Fact, Slots, max_count }

type NodeId = index of Network.nodes
type JustificationId = index of Network.justifications
type PremiseId = index of Network.premises

// An optional id would take twice the memory, so these stand for none.
const no_justification = JustificationId(max_count)
const no_premise = PremiseId(max_count)

// A claim ranks above every premise of its support. Unrelated claims may have the same rank.
type Rank = i128

// New ranks are this far apart, so that a choice can put claims between others without moving
// those.
const rank_gap: Rank = 1 << 62
const max_rank: Rank = (Int.max_value() - 1) * rank_gap

// Evidence rests on nothing, so it ranks below every claim, even one that a choice has lowered.
const evidence_rank: Rank = -2 * max_rank

type Node {
  // Claims rank in the order that they were added, except where a choice or a rescue changed that.
  rank: Rank,

  // The justification that a claim rests on now, and the way in to the ring of all that it has.
  // Evidence has none.
  support: JustificationId = no_justification,

  // The start of the list of premises that name this fact.
  first_use: PremiseId = no_premise,

  // Whether the support is the writer's choice.
  is_chosen: Bool = false,

  // A node that has fallen stays a suspect until it's reused.
  is_suspect: Bool = false,
}

type Justification {
  conclusion: NodeId,
  first_premise: PremiseId = no_premise,

  // How many of the premises are suspects. It's 0 outside a withdrawal.
  doubts: u32 = 0,

  // The justifications of one claim form a ring.
  previous: JustificationId,
  next: JustificationId,
}

// One use of a fact by a justification. It's in a list for each of the two.
type Premise {
  fact: NodeId,
  justification: JustificationId,
  next_premise: PremiseId,
  previous_use: PremiseId = no_premise,
  next_use: PremiseId,
}

pub type Network {
  nodes: List<Node> = [],
  justifications: List<Justification> = [],
  premises: List<Premise> = [],
  vacant_justifications: List<JustificationId> = [],
  vacant_premises: List<PremiseId> = [],
  pub readonly max_premises: u32,

  // No claim's rank is further from 0 than this.
  last_rank: Rank = 0,

  // A withdrawal's work lists, which it leaves empty so that the next needn't allocate them.
  suspects: List<NodeId> = [],
  rescuable: Queue<NodeId> = Queue.new(),

  // The suspects that a spare could rescue, but only by ending their choices.
  held_back: Queue<NodeId> = Queue.new(),

  // During a notice, the justifications that it strikes.
  struck: Set<JustificationId> = Set(),

  // During a notice, each node that has been changed, as it was before. A plain
  // withdrawal has no use for them, and doesn't pay to keep them.
  originals: Map<NodeId, Node>? = none,

  // The positions of what the last withdrawal or applied notice removed, starting with the
  // evidence.
  pub readonly fallen: List<u32> = [],

  // What the proofs know of each cell. A node's handle is that of the last fact to have it.
  handles: ProofOnly<List<Fact>> = proof_only([]),
  justification_notes: ProofOnly<List<JustificationNote>> = proof_only([]),
  premise_notes: ProofOnly<List<PremiseNote>> = proof_only([]),

  // During a withdrawal, the justification whose doubts include each premise, if there is one.
  doubting: ProofOnly<List<JustificationId>> = proof_only([]),

  // The suspects that the last withdrawal had left when the first surviving choice had to give way.
  stuck: ProofOnly<List<NodeId>> = proof_only([]),
}
  claim @handles.size == @nodes.size <= max_count
  claim every position, handle in @handles { handle.position == position }
  claim @justification_notes.size == @justifications.size <= max_count
  claim @premise_notes.size == @premises.size <= @max_premises
  claim every premise in @premises {
    Int(premise.fact) < @nodes.size and Int(premise.justification) < @justifications.size
  }
  claim every justification in @justifications { Int(justification.conclusion) < @nodes.size }
  claim @links_uses()
  claim @links_premises()
  claim @links_rings()
  claim @lists_vacancies()

pub fn Network.new(max_premises: u32) -> Network { Network { max_premises } }

// Every justification has a premise, so the premises are the first to run out.
pub fn Network.has_room(self, premise_count: Size) -> Bool {
  claim result == (@premise_notes.count(note => note.is_held) + premise_count <= @max_premises)

  @premises.size - @vacant_premises.size + premise_count <= @max_premises
}

pub fn Network.add_evidence(edit self, fact: Fact) {
  proved require @is_settled() and @has_place_for(fact)
  claim @is_settled() and adds_fact(old self, self, fact) and @has_evidence(fact)
  claim every rule: Rule { @holds(rule) == (old self).holds(rule) }
  claim keeps_supports(old self, self) and has_same_choices(old self, self)

  @add_node(fact, evidence_rank)
}

pub fn Network.add_claim(edit self, fact: Fact, premises: [Fact]) {
  proved require @is_settled() and @has_place_for(fact) and @accepts(premises)
  claim @is_settled() and adds_fact(old self, self, fact) and not @has_evidence(fact)
  claim adds_rule(old self, self, Rule { conclusion: fact, premises })
  claim keeps_supports(old self, self) and has_same_choices(old self, self)

  @add_node(fact, @next_rank())
  @justify(fact, premises)
}

// The node counts as evidence until it's justified.
fn Network.add_node(edit self, fact: Fact, rank: Rank) {
  proved require @is_settled() and @has_place_for(fact) and @is_given_rank(rank)
  claim @is_settled() and adds_fact(old self, self, fact) and @has_evidence(fact)
  claim every id: JustificationId { @rule_of(id) == (old self).rule_of(id) }
  claim has_same_choices(old self, self)

  store(edit @nodes, fact.position, Node { rank })
  @handles = proof_only(with_note(@handles, fact.position, fact))
}

fn Network.next_rank(edit self) -> Rank {
  if @last_rank > max_rank - rank_gap { @ranks_are_used_up() }
  @last_rank += rank_gap
  @last_rank
}

// At a billion a second, this takes 290 years.
pub fn Network.ranks_are_used_up(self) -> never {
  proved require @last_rank > (Int.max_value() - 2) * rank_gap

  panic("the heap has made 2^63 - 2 additions, rescues and choices")
}

// Overwrites a vacant cell, or adds one at the end.
fn store<Cell: Plain>(edit cells: List<Cell>, position: u32, cell: Cell) {
  if position == cells.size { cells.push(cell) } else { cells[position] = cell }
}

// A claim's first justification becomes its support, and a later one leaves that as it is.
pub fn Network.justify(edit self, fact: Fact, premises: [Fact]) {
  proved require @is_settled() and @has(fact) and @accepts(premises)
  proved require if @has_evidence(fact) {
    every premise in premises { @nodes[premise.position].rank < @nodes[fact.position].rank }
  }

  claim @is_settled() and @extent() == (old self).extent()
  claim every position: u32 { @is_occupied(position) == (old self).is_occupied(position) }
  claim every other: Fact {
    @has(other) == (old self).has(other)
      and @has_evidence(other) == ((old self).has_evidence(other) and other != fact)
  }

  claim adds_rule(old self, self, Rule { conclusion: fact, premises })
  claim has_same_choices(old self, self)
  claim every other: Fact {
    if @has(other) and (other != fact or not (old self).has_evidence(fact)) {
      @support_of(other) == (old self).support_of(other)
    }
  }

  claim never panics

  proof justifications_fit(self)
  justification = @add_justification(NodeId(fact.position))
  @add_premises(justification, premises)
  proof premises_match_rule(self, justification)
  prove every id: JustificationId {
    id == justification or @rule_of(id) == (old self).rule_of(id)
  }

  prove every id: JustificationId {
    if @holds_justification(id) { @justifications[id].first_premise != no_premise }
  } by {
    prove if id != justification { (old self).rule_of(id) == @rule_of(id) }
  }
}

fn Network.add_premises(edit self, justification: JustificationId, facts: [Fact]) {
  proved require @holds_justification(justification) and @accepts(facts)
  proved require @justifications[justification].first_premise == no_premise
  claim lists_premises(old self, self, justification, facts)
  claim never panics

  for at, fact in reverse facts {
    invariant lists_premises(old self, self, justification, facts[at..]) and @has_room(at)

    @add_premise(justification, NodeId(fact.position))
  }
}

fn Network.add_justification(edit self, conclusion: NodeId) -> JustificationId {
  proved require @has_ring(conclusion) and @has_room_for_justification()
  claim opens_justification(old self, self, conclusion, result)
  claim never panics

  id = @vacant_justifications.pop() else JustificationId(@justifications.size)
  store(edit @justifications, u32(id), Justification { conclusion, previous: id, next: id })

  support = conclusion.support
  if support == no_justification {
    conclusion.support = id
  } else {
    following = support.next
    id.previous = support
    id.next = following
    support.next = id
    following.previous = id
  }

  @justification_notes = proof_only((old self).notes_with_justification(id, support))

  id
}

// Puts a premise at the front of its justification's list, and of its fact's.
fn Network.add_premise(edit self, justification: JustificationId, fact: NodeId) {
  proved require @holds_justification(justification) and Int(fact) < @nodes.size and @has_room(1)
  claim never panics

  next_use = fact.first_use
  next_premise = justification.first_premise
  id = @vacant_premises.pop() else PremiseId(@premises.size)
  store(edit @premises, u32(id), Premise { fact, justification, next_premise, next_use })
  if next_use != no_premise { next_use.previous_use = id }
  fact.first_use = id
  justification.first_premise = id
  @premise_notes = proof_only((old self).notes_with_premise(id, @premises[id]))
}

// Frees a justification and its premises. If it's a claim's support, that claim has to be falling.
fn Network.remove_justification(edit self, justification: JustificationId) {
  proved require @holds_justification(justification)
  claim only_removes(old self, self)
  claim every id: JustificationId {
    @holds_justification(id) == ((old self).holds_justification(id) and id != justification)
  }

  claim never panics
  claim terminates

  while justification.first_premise != no_premise {
    invariant shortens(old self, self, justification)
    decreases @rest(@justifications[justification].first_premise).size

    @remove_first_premise(justification)
  }

  (previous, next) = (justification.previous, justification.next)
  previous.next = next
  next.previous = previous
  @vacant_justifications.push(justification)
  @justification_notes = proof_only((old self).notes_without_justification(justification))
}

fn Network.remove_first_premise(edit self, justification: JustificationId) {
  proved require @holds_justification(justification)
  proved require @justifications[justification].first_premise != no_premise
  claim never panics

  id = justification.first_premise
  Premise { fact, next_premise, previous_use, next_use, .. } = @premises[id]
  justification.first_premise = next_premise
  if previous_use == no_premise {
    fact.first_use = next_use
  } else {
    previous_use.next_use = next_use
  }

  if next_use != no_premise { next_use.previous_use = previous_use }
  @vacant_premises.push(id)
  @premise_notes = proof_only((old self).notes_without_premise(id))
}

// Lists the premises of each of a fact's justifications, starting with its support.
pub fn Network.justifications_of<T: Owned>(self, fact: Fact, values: Slots<T>) -> List<List<Fact>> {
  proved require @is_settled() and @matches(values) and @has(fact)
  claim every premises in result { @holds(Rule { conclusion: fact, premises }) }
  claim every rule: Rule {
    if @holds(rule) and rule.conclusion == fact { result.has(rule.premises) }
  }

  claim if not @has_evidence(fact) { result.size > 0 and result[0] == @support_of(fact) }
  claim never panics
  claim terminates

  ring = @ring_of(NodeId(fact.position))
  spec ids = ring.remaining()
  found = ring.map(id => @premises_of(id, values))
  prove found.size == ids.size
  prove every at, id in ids { found[at] == @premises_in(id) }
  prove every id in ids { found.has(@premises_in(id)) }
  found
}

fn Network.premises_of<T: Owned>(
  self,
  justification: JustificationId,
  values: Slots<T>,
) -> List<Fact> {
  proved require @can_name_premises(values) and @holds_justification(justification)
  claim result == @rest(@justifications[justification].first_premise)
  claim never panics
  claim terminates

  var facts = List<Fact>(), premise = justification.first_premise
  while premise != no_premise {
    invariant premise == no_premise or @holds_premise(premise)
    invariant facts + @rest(premise) == @rest(@justifications[justification].first_premise)
    decreases @rest(premise).size

    facts.push(values.fact_at(u32(premise.fact)))
    premise = premise.next_premise
  }

  facts
}
