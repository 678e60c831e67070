// Works out what falls with withdrawn evidence. Every loop here follows links from a suspect, and
// none recurses, so a chain of claims can be of any length.
//
// Between withdrawals nothing is a suspect, no justification has doubts, and each claim's rank is
// higher than that of every premise of its support. So following the supports down from any claim
// ends in evidence, and a claim whose support isn't touched needs no second look.
//
// In a large heap most of the time goes in waiting for memory, which the prefetches shorten.
part of network

// Removes the evidence and every claim that can't be built up without it, and lists them in
// `fallen`.
pub fn Network.withdraw(edit self, evidence: [Fact]) {
  @suspect_evidence(evidence)
  @spread_suspicion()
  @rescue_suspects()
  @reclaim_suspects()
}

fn Network.is_suspect(self, node: NodeId) -> Bool { node.rank == suspect_rank }

fn Network.suspect(edit self, node: NodeId) {
  node.rank = suspect_rank
  @suspects.push(node)
  @premises.prefetch(Int(node.first_use))
}

fn Network.suspect_evidence(edit self, evidence: [Fact]) {
  @suspects.clear()
  for fact in evidence {
    node = NodeId(fact.position)
    if not @is_suspect(node) { @suspect(node) }
  }
}

// Follows each piece of evidence to the end before it starts on the next. That keeps related claims
// together among the suspects, so that a large withdrawal finds their cells in the cache.
fn Network.spread_suspicion(edit self) {
  evidence_count = @suspects.size
  var next_claim = evidence_count
  for at in 0..evidence_count {
    @doubt_uses(@suspects[at])
    while next_claim < @suspects.size {
      @doubt_uses(@suspects[next_claim])
      next_claim += 1
    }
  }
}

// Doubts every justification that uses a suspect, and moves or suspects each claim that rested on
// one.
fn Network.doubt_uses(edit self, suspect: NodeId) {
  var premise = suspect.first_use
  while premise != no_premise {
    @premises.prefetch(Int(premise.next_use))
    justification = premise.justification
    justification.doubts += 1
    conclusion = justification.conclusion
    if conclusion.support == justification and not @is_suspect(conclusion) {
      if @older_justification(conclusion) is some(other) {
        conclusion.support = other
      } else {
        @suspect(conclusion)
      }
    }

    premise = premise.next_use
  }
}

// Looks for another justification whose premises all rank below the claim. None of them can rest on
// the claim, so it can move there without disturbing what rests on it. If one of them is suspected
// later, the search goes on from there, so a withdrawal goes around the ring at most twice.
fn Network.older_justification(self, node: NodeId) -> JustificationId? {
  var justification = node.support.next
  while justification != node.support {
    if justification.doubts == 0 and @ranks_below(justification, node.rank) { return justification }
    justification = justification.next
  }

  none
}

fn Network.ranks_below(self, justification: JustificationId, rank: Int) -> Bool {
  var premise = justification.first_premise
  while premise != no_premise {
    if premise.fact.rank >= rank { return false }
    premise = premise.next_premise
  }

  true
}

// Clears each suspect that can be built up from facts that aren't suspects. A circle is never
// cleared from inside, since each of its members waits for another.
fn Network.rescue_suspects(edit self) {
  for at in 0..@suspects.size {
    node = @suspects[at]
    if @is_suspect(node) and @undoubted_justification(node) is some(justification) {
      @rescue(justification)
      @spread_rescue()
    }
  }
}

fn Network.undoubted_justification(self, node: NodeId) -> JustificationId? {
  if node.support == no_justification { return none }

  var justification = node.support
  while justification.doubts > 0 {
    justification = justification.next
    if justification == node.support { return none }
  }

  justification
}

fn Network.rescue(edit self, justification: JustificationId) {
  conclusion = justification.conclusion
  conclusion.support = justification
  conclusion.rank = @next_rank()
  @rescued.push(conclusion)
}

// Takes back the doubts that each rescued claim caused, which may rescue others.
fn Network.spread_rescue(edit self) {
  while @rescued.pop() is some(node) {
    var premise = node.first_use
    while premise != no_premise {
      justification = premise.justification
      justification.doubts -= 1
      if justification.doubts == 0 and @is_suspect(justification.conclusion) {
        @rescue(justification)
      }

      premise = premise.next_use
    }
  }
}

// Each justification of a fallen claim has a fallen premise, so this frees those too.
fn Network.reclaim_suspects(edit self) {
  @fallen.clear()
  for at in 0..@suspects.size {
    node = @suspects[at]
    if not @is_suspect(node) { continue }
    while node.first_use != no_premise { @remove_justification(node.first_use.justification) }
    @fallen.push(u32(node))
  }
}
