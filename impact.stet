// Carries out a change notice. The collector decides what falls, and the impact is read off the
// network before any link is cut. So a preview only has ranks, supports and doubts to put back.
part of network

// Withdraws and strikes what the notice names, and reclaims every claim that can't be built up
// without it. Like a withdrawal, it lists what's gone in `fallen`.
pub fn Network.apply<T: Owned>(edit self, notice: [Entry], values: Slots<T>) -> Impact {
  impact = @assess(notice, values)
  @reclaim_suspects()
  @end_notice()
  impact
}

// Returns what `apply` would, and leaves the network as it was.
pub fn Network.preview<T: Owned>(edit self, notice: [Entry], values: Slots<T>) -> Impact {
  last_rank = @last_rank
  impact = @assess(notice, values)
  for justification in @lost_justifications() { justification.doubts = 0 }
  for node, original in @originals.take() else Map() { @nodes[node] = original }
  @last_rank = last_rank
  @end_notice()
  impact
}

// The tables are dropped, since clearing them would cost each later notice the size of the largest.
fn Network.end_notice(edit self) {
  @suspects.clear()
  @struck = Set()
  @originals = none
}

// Decides what the notice does, and leaves the suspects for the caller to reclaim or restore.
fn Network.assess<T: Owned>(edit self, notice: [Entry], values: Slots<T>) -> Impact {
  entries = Set.of(notice)
  @struck = @struck_by(entries, values)
  skipped = @skipped_entries(entries, values)
  @originals = Map<NodeId, Node>()
  @decide(standing_evidence(notice, values))

  removed = @falling().map(node => values.fact_at(u32(node)))
  Impact { removed, claims: @changed_claims(values), skipped }
}

fn Network.falling(self) -> List<NodeId> { @suspects.filter(node => @is_suspect(node)) }

fn standing_evidence<T: Owned>(notice: [Entry], values: Slots<T>) -> List<Fact> {
  var evidence = List<Fact>()
  for entry in notice {
    if entry is :withdraw(fact) and values.get(fact) is not none { evidence.push(fact) }
  }

  evidence
}

// Goes around each claim's ring just once, however many of the entries name that claim.
fn Network.struck_by<T: Owned>(
  self,
  entries: Set<Entry>,
  values: Slots<T>,
) -> Set<JustificationId> {
  var struck = Set<JustificationId>(), seen = Set<Fact>()
  for entry in entries {
    fact = entry.subject()
    if fact.is_evidence or values.get(fact) is none or not seen.add(fact) { continue }

    is_retired = entries.has(:retire(fact))
    for justification in @ring_of(NodeId(fact.position)) {
      if is_retired or entries.has(@strike_of(justification, values)) { struck.add(justification) }
    }
  }

  struck
}

// Lists a claim's justifications, starting with its support.
fn Network.ring_of(self, node: NodeId) -> List<JustificationId> {
  var ring = List<JustificationId>(), justification = node.support
  loop {
    ring.push(justification)
    justification = justification.next
    if justification == node.support { return ring }
  }
}

// The entry that names this justification.
fn Network.strike_of<T: Owned>(self, justification: JustificationId, values: Slots<T>) -> Entry {
  :strike(values.fact_at(u32(justification.conclusion)), @premises_of(justification, values))
}

fn Network.skipped_entries<T: Owned>(self, entries: Set<Entry>, values: Slots<T>) -> List<Entry> {
  found = Set.of(@struck.keys().map(justification => @strike_of(justification, values)))
  entries.keys().filter(entry => {
    if entry is :strike(_, _) { not found.has(entry) } else { values.get(entry.subject()) is none }
  })
}

fn Network.changed_claims<T: Owned>(self, values: Slots<T>) -> List<ClaimChange> {
  var losses = Map<NodeId, List<Loss>>()
  for node in @falling() {
    if node.support != no_justification { losses[node] = [] }
  }

  if @originals is some(originals) {
    for node, _ in originals {
      if @move_of(node, values) is not none { losses[node] = [] }
    }
  }

  for justification in @lost_justifications() {
    losses.get_or_insert(justification.conclusion, []).push(@loss_of(justification, values))
  }

  var changes = List<ClaimChange>()
  for (node, lost) in losses.into_list() {
    fact = values.fact_at(u32(node))
    changes.push(ClaimChange { fact, fell: @is_suspect(node), lost, moved: @move_of(node, values) })
  }

  changes
}

// These are found from what fell, since a claim that lost one spare may have any number of others.
fn Network.lost_justifications(self) -> Set<JustificationId> {
  var lost = copy @struck
  for node in @falling() {
    var premise = node.first_use
    while premise != no_premise {
      lost.add(premise.justification)
      premise = premise.next_use
    }
  }

  lost
}

fn Network.loss_of<T: Owned>(self, justification: JustificationId, values: Slots<T>) -> Loss {
  premises = @premises_of(justification, values)
  removed = premises.filter(fact => @is_suspect(NodeId(fact.position)))
  Loss { premises, was_struck: @struck.has(justification), removed }
}

// A claim that now rests on another copy of the same justification hasn't moved.
fn Network.move_of<T: Owned>(self, node: NodeId, values: Slots<T>) -> Move? {
  if @is_suspect(node) { return none }
  original = try @originals?.get(node)
  if original.support == node.support { return none }

  before = @premises_of(original.support, values)
  after = @premises_of(node.support, values)
  if before == after { none } else { Move { before, after } }
}
