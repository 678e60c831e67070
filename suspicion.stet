// The collector's first stage. It suspects the withdrawn evidence, and then each claim whose
// support is struck or uses a suspect, unless that claim can simply move to a spare. Each use of a
// suspect adds a doubt to its justification.
//
// In a large heap most of the time goes in waiting for memory, which the prefetches shorten.
part of network

fn Network.suspect(edit self, node: NodeId) {
  proved require Int(node) < @nodes.size

  @keep_original(node)
  node.is_suspect = true
  @suspects.push(node)
  @premises.prefetch(Int(node.first_use))
}

fn Network.suspect_evidence(edit self, evidence: [Fact]) {
  proved require @is_settled() and @suspects.is_empty()
  proved require every fact in evidence { @has_evidence(fact) }
  claim suspects_evidence(old self, self, evidence)
  claim unseats_only_shaken(old self, self)
  claim never panics

  @doubting = proof_only(@premises.map(_ => no_justification))
  for at, fact in evidence {
    invariant suspects_evidence(old self, self, evidence[..at])
    invariant unseats_only_shaken(old self, self)

    node = NodeId(fact.position)
    if not node.is_suspect { @suspect(node) }
  }
}

fn Network.unseat_struck(edit self) {
  proved require @is_suspecting() and @strikes_held()
  claim @is_suspecting() and suspects_more(old self, self) and @rests_on_nothing_struck()
  claim @doubting == old @doubting
  claim unseats_only_shaken(old self, self)
  claim never panics
  claim terminates

  for at in 0..@struck.size {
    invariant @is_suspecting() and suspects_more(old self, self)
    invariant unseats_only_shaken(old self, self)
    invariant every earlier in 0..at { not @is_support(@struck.key_at(earlier)) }

    @unseat(@struck.key_at(at), ends_choice: true)
  }
}

// Follows each of the first suspects to the end before it starts on the next. That keeps related
// claims together among the suspects, so that a large withdrawal finds their cells in the cache.
fn Network.spread_suspicion(edit self) {
  proved require @is_suspecting() and @has_spread(0, 0, 0)
  claim @is_suspecting() and suspects_more(old self, self)
  claim unseats_only_shaken(old self, self)
  claim every id: PremiseId {
    if @holds_premise(id) { @is_doubted(id) == not @stands(@premises[id].fact) }
  }

  claim never panics
  claim terminates

  first_count = @suspects.size
  var next_claim = first_count
  for at in 0..first_count {
    invariant @is_suspecting() and suspects_more(old self, self)
    invariant unseats_only_shaken(old self, self)
    invariant next_claim == @suspects.size and @has_spread(at, first_count, next_claim)

    @doubt_uses(@suspects[at])
    while next_claim < @suspects.size {
      invariant @is_suspecting() and suspects_more(old self, self)
      invariant unseats_only_shaken(old self, self)
      invariant first_count <= next_claim <= @suspects.size
        and @has_spread(at + 1, first_count, next_claim)
      decreases @nodes.size - next_claim

      proof suspects_fit(self)
      @doubt_uses(@suspects[next_claim])
      next_claim += 1
    }
  }
}

fn Network.doubt_uses(edit self, suspect: NodeId) {
  proved require @is_suspecting() and @suspects.has(suspect)
  proved require every id: PremiseId {
    if @is_use_of(id, suspect) { not @is_doubted(id) }
  }

  claim @is_suspecting() and suspects_more(old self, self)
  claim unseats_only_shaken(old self, self)
  claim every id: PremiseId {
    @is_doubted(id) == ((old self).is_doubted(id) or @is_use_of(id, suspect))
  }

  claim never panics
  claim terminates

  var premise = suspect.first_use
  while premise != no_premise {
    invariant @is_suspecting() and suspects_more(old self, self)
    invariant premise == no_premise or @is_use_of(premise, suspect)
    invariant every id: PremiseId {
      @is_doubted(id)
        == ((old self).is_doubted(id)
          or (@is_use_of(id, suspect) and @height(id) > @height(premise)))
    }

    decreases @height(premise)

    @premises.prefetch(Int(premise.next_use))
    @doubt(premise)
    premise = premise.next_use
  }
}

// Doubts a justification that uses a suspect, and moves or suspects the claim if it rested on that.
fn Network.doubt(edit self, premise: PremiseId) {
  proved require @is_suspecting() and @holds_premise(premise) and not @is_doubted(premise)
  proved require @suspects.has(@premises[premise].fact)
  claim @is_suspecting() and suspects_more(old self, self)
  claim unseats_only_shaken(old self, self)
  claim every id: PremiseId {
    @is_doubted(id) == ((old self).is_doubted(id) or id == premise)
  }

  claim never panics
  claim terminates

  justification = premise.justification
  @doubting = proof_only(@doubting.with_item_at(Int(premise), justification))
  prove @doubting.count_of(justification) <= @premises.size
  justification.doubts += 1

  // A claim may yet be rescued, but evidence is only suspected if it's withdrawn.
  @unseat(justification, ends_choice: premise.fact.support == no_justification)
}

// If a claim rests on this justification, which is no longer usable, moves or suspects that claim.
// A claim that chose it can't move unless `ends_choice` says that no rescue will bring it back.
//
// A withdrawal takes a fifth longer if this isn't inlined, and a little longer if `lower_spare`
// isn't.
inline fn Network.unseat(edit self, justification: JustificationId, ends_choice: Bool) {
  proved require @holds_justification(justification)

  conclusion = justification.conclusion
  if conclusion.support == justification and not conclusion.is_suspect {
    @keep_original(conclusion)
    if ends_choice { conclusion.is_chosen = false }
    if not conclusion.is_chosen and @lower_spare(conclusion) is some(other) {
      conclusion.support = other
    } else {
      @suspect(conclusion)
    }
  }
}

// Looks for a spare whose premises all rank below the claim. None of them can rest on the claim, so
// it can move there without disturbing what rests on it. If one of them is suspected later, the
// search goes on from there, so a withdrawal goes around the ring at most twice.
inline fn Network.lower_spare(self, node: NodeId) -> JustificationId? {
  proved require Int(node) < @nodes.size and @justifies(@nodes[node].support, node)
  claim if result is some(id) {
    @justifies(id, node) and @can_use(id) and @is_below(id, @nodes[node].rank)
  }

  claim never panics
  claim terminates

  @spares_of(node).first_where(id => @is_usable(id) and @ranks_below(id, node.rank))
}
