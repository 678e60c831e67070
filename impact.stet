// Carries out a change notice. The collector decides what falls, and the impact is read off the
// network before any link is cut.
part of network

// Withdraws and strikes what the notice names, and reclaims every claim that can't be built up
// without it. Like a withdrawal, it lists what's gone in `fallen`.
pub fn Network.apply<T: Owned>(edit self, notice: [Entry], values: Slots<T>) -> Impact {
  impact = @assess(notice, values)
  @reclaim_suspects()
  @struck = Set()
  impact
}

// Decides what the notice does, and leaves the suspects for the caller to reclaim.
fn Network.assess<T: Owned>(edit self, notice: [Entry], values: Slots<T>) -> Impact {
  entries = Set.of(notice)
  @struck = @struck_by(entries, values)
  skipped = @skipped_entries(entries, values)
  @decide(standing_evidence(notice, values))

  fallen = @suspects.filter(node => @is_suspect(node))
  Impact { removed: fallen.map(node => values.fact_at(u32(node))), skipped }
}

fn standing_evidence<T: Owned>(notice: [Entry], values: Slots<T>) -> List<Fact> {
  var evidence = List<Fact>()
  for entry in notice {
    if entry is :withdraw(fact) and values.get(fact) is not none { evidence.push(fact) }
  }

  evidence
}

// Goes around each claim's ring just once, however many of the entries name that claim.
fn Network.struck_by<T: Owned>(
  self,
  entries: Set<Entry>,
  values: Slots<T>,
) -> Set<JustificationId> {
  var struck = Set<JustificationId>(), seen = Set<Fact>()
  for entry in entries {
    fact = entry.subject()
    if fact.is_evidence or values.get(fact) is none or not seen.add(fact) { continue }

    is_retired = entries.has(:retire(fact))
    for justification in @ring_of(NodeId(fact.position)) {
      if is_retired or entries.has(@strike_of(justification, values)) { struck.add(justification) }
    }
  }

  struck
}

// Lists a claim's justifications, starting with its support.
fn Network.ring_of(self, node: NodeId) -> List<JustificationId> {
  var ring = List<JustificationId>(), justification = node.support
  loop {
    ring.push(justification)
    justification = justification.next
    if justification == node.support { return ring }
  }
}

// The entry that names this justification.
fn Network.strike_of<T: Owned>(self, justification: JustificationId, values: Slots<T>) -> Entry {
  :strike(values.fact_at(u32(justification.conclusion)), @premises_of(justification, values))
}

fn Network.skipped_entries<T: Owned>(self, entries: Set<Entry>, values: Slots<T>) -> List<Entry> {
  found = Set.of(@struck.keys().map(justification => @strike_of(justification, values)))
  entries.keys().filter(entry => {
    if entry is :strike(_, _) { not found.has(entry) } else { values.get(entry.subject()) is none }
  })
}
