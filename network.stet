// Records which facts rest on which. There are three kinds of cell, each of a fixed size, so a cell
// that's freed can always be reused, and each link is made or cut in constant time.
//
// A fact's node has the position that its handle gives. The caller checks the handles.
import ./slots { Fact, max_count }

type NodeId = index of Network.nodes
type JustificationId = index of Network.justifications
type PremiseId = index of Network.premises

// An optional id would take twice the memory, so these stand for none.
const no_justification = JustificationId(max_count)
const no_premise = PremiseId(max_count)

type Node {
  // The justification that a claim rests on now, and the way in to the ring of all that it has.
  // Evidence has none.
  support: JustificationId = no_justification,

  // The start of the list of premises that name this fact.
  first_use: PremiseId = no_premise,
}

type Justification {
  conclusion: NodeId,
  first_premise: PremiseId = no_premise,

  // The justifications of one claim form a ring.
  previous: JustificationId,
  next: JustificationId,
}

// One use of a fact by a justification. It's in a list for each of the two.
type Premise {
  fact: NodeId,
  justification: JustificationId,
  next_premise: PremiseId,
  previous_use: PremiseId = no_premise,
  next_use: PremiseId,
}

pub type Network {
  nodes: List<Node> = [],
  justifications: List<Justification> = [],
  premises: List<Premise> = [],
  max_premises: u32,
}

pub fn Network.new(max_premises: u32) -> Network { Network { max_premises } }

// Every justification has a premise, so the premises are the first to run out.
pub fn Network.has_room(self, premise_count: Size) -> Bool {
  @premises.size + premise_count <= @max_premises
}

pub fn Network.is_evidence(self, fact: Fact) -> Bool {
  @nodes[fact.position].support == no_justification
}

pub fn Network.add_evidence(edit self, fact: Fact) { @place(fact, Node {}) }

pub fn Network.add_claim(edit self, fact: Fact, premises: [Fact]) {
  @place(fact, Node {})
  @justify(fact, premises)
}

fn Network.place(edit self, fact: Fact, node: Node) {
  if fact.position == @nodes.size { @nodes.push(node) } else { @nodes[fact.position] = node }
}

// A claim's first justification becomes its support, and a later one leaves that as it is.
pub fn Network.justify(edit self, fact: Fact, premises: [Fact]) {
  justification = @add_justification(NodeId(fact.position))
  for premise in reverse premises { @add_premise(justification, NodeId(premise.position)) }
}

fn Network.add_justification(edit self, conclusion: NodeId) -> JustificationId {
  id = JustificationId(@justifications.size)
  @justifications.push(Justification { conclusion, previous: id, next: id })

  support = conclusion.support
  if support == no_justification {
    conclusion.support = id
  } else {
    following = support.next
    id.previous = support
    id.next = following
    support.next = id
    following.previous = id
  }

  id
}

// Puts a premise at the front of its justification's list, and of its fact's.
fn Network.add_premise(edit self, justification: JustificationId, fact: NodeId) {
  next_use = fact.first_use
  id = PremiseId(@premises.size)
  @premises.push(Premise {
    fact,
    justification,
    next_premise: justification.first_premise,
    next_use,
  })

  if next_use != no_premise { next_use.previous_use = id }
  fact.first_use = id
  justification.first_premise = id
}

// Lists the positions of each justification's premises, starting with the fact's support.
pub fn Network.justifications_of(self, fact: Fact) -> List<List<u32>> {
  support = @nodes[fact.position].support
  if support == no_justification { return [] }

  var found = List<List<u32>>(), justification = support
  loop {
    found.push(@premises_of(justification))
    justification = justification.next
    if justification == support { return found }
  }
}

fn Network.premises_of(self, justification: JustificationId) -> List<u32> {
  var positions = List<u32>(), premise = justification.first_premise
  while premise != no_premise {
    positions.push(u32(premise.fact))
    premise = premise.next_premise
  }

  positions
}
