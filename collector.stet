// Works out what falls with withdrawn evidence and struck justifications, in three stages:
// suspicion.stet, rescue.stet and reclaim.stet. Every loop in them follows links from a suspect or
// from what's struck, and none recurses, so a chain can be of any length.
//
// Between withdrawals the network `is_settled`: nothing is a suspect, no justification has doubts,
// and each claim's rank is higher than that of every premise of its support. So following the
// supports down from any claim ends in evidence, and a claim whose support isn't touched needs no
// second look. What holds within each stage is defined in proofs/.
part of network

// Removes the evidence and every claim that can't be built up without it, and lists them in
// `fallen`.
pub fn Network.withdraw(edit self, evidence: [Fact]) {
  proved require @is_settled() and @is_idle() and every fact in evidence { @has_evidence(fact) }
  claim @is_settled() and @is_idle() and only_loses_facts(old self, self)
  claim every fact: Fact {
    @has_evidence(fact) == ((old self).has_evidence(fact) and not evidence.has(fact))
  }

  claim drops_broken_rules(old self, self) and lists_fallen(old self, self)
  claim moves_only_broken_trees(old self, self) and keeps_choices(old self, self)
  claim never panics except [Network.ranks_are_used_up]
  claim terminates

  @decide(evidence)
  @carry_out(proof_only(old self))
}

// Leaves as suspects just the evidence, and the claims that can't be built up without it and the
// justifications in `struck`. It cuts no link.
fn Network.decide(edit self, evidence: [Fact]) {
  proved require @is_settled() and @suspects.is_empty() and @strikes_held()
  proved require every fact in evidence { @has_evidence(fact) }
  claim @is_decided() and keeps_links(old self, self) and decides(old self, self)
  claim every fact: Fact {
    @has_evidence(fact) == ((old self).has_evidence(fact) and not evidence.has(fact))
  }

  claim suspects_only_dependents(old self, self, evidence)
  claim never panics except [Network.ranks_are_used_up]
  claim terminates

  @suspect_evidence(evidence)
  @unseat_struck()
  @spread_suspicion()
  spec suspected = self
  @rescue_suspects()
  proof doomed_choices_are_lost(old self, suspected, self)
}

// Reclaims what `decide` left as suspects, which ends a withdrawal or a notice. `before` is the
// network as that call found it.
fn Network.carry_out(edit self, before: ProofOnly<Network>) {
  proved require before.is_settled() and decides(before, self)
  proved require @is_decided() and @strikes_held() and @strikes_every_copy()
  proved require @originals is not none or identical(@struck, Set())
  claim lies_between(before, old self, self) and @is_idle()
  claim only_loses_facts(before, self) and lists_fallen(before, self)
  claim drops_lost_rules(old self, self)
  claim moves_only_broken_trees(before, self) and keeps_choices(before, self)
  claim never panics
  claim terminates

  // No link has been cut yet, so each justification still stands for the same rule.
  prove every id: JustificationId { @rule_of(id) == before.rule_of(id) }
  @reclaim_suspects()
  @suspects.clear()
  if @originals is not none { @end_notice() }

  // The justifications that couldn't be used are the ones that have now gone.
  prove every id: JustificationId {
    if before.rule_of(id) is some(rule) { (old self).can_use(id) == @holds(rule) }
  } by {
    lost_rules_are_dropped(old self, id)
  }

  proof whole_trees_stay(before, old self, self)
  proof choices_last(before, old self, self)
}

// A plain withdrawal strikes nothing, so it never has to hash an id.
fn Network.is_usable(self, justification: JustificationId) -> Bool {
  justification.doubts == 0 and (@struck.is_empty() or not @struck.has(justification))
}

// This has to come before any change to a node.
fn Network.keep_original(edit self, node: NodeId) {
  proved require Int(node) < @nodes.size

  if edit @originals is some(originals) { _ = originals.get_or_insert(node, @nodes[node]) }
}

// Whether every premise ranks below this, and none is a suspect.
fn Network.ranks_below(self, justification: JustificationId, rank: Rank) -> Bool {
  proved require @holds_justification(justification)
  claim result == @is_below(justification, rank)
  claim never panics
  claim terminates

  var premise = justification.first_premise
  while premise != no_premise {
    invariant premise == no_premise or @is_premise_of(premise, justification)
    invariant every id: PremiseId {
      if @is_premise_of(id, justification) and @rest(id).size > @rest(premise).size {
        @stands_below(@premises[id].fact, rank)
      }
    }

    decreases @rest(premise).size

    if premise.fact.is_suspect or premise.fact.rank >= rank { return false }
    premise = premise.next_premise
  }

  true
}
