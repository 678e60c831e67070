// The specification, in terms that only claims use. It knows nothing of how a heap works.

import ./slots { Fact }

// A justification as its caller gave it.
pub spec data Rule { conclusion: Fact, premises: List<Fact> }

// What a heap has been told: the evidence that hasn't been withdrawn, and every justification that
// was given and hasn't been struck.
pub spec data Ledger { evidence: List<Fact> = [], rules: List<Rule> = [] }

pub spec fn Ledger.with_evidence(self, fact: Fact) -> Ledger {
  Ledger { ..self, evidence: @evidence + [fact] }
}

pub spec fn Ledger.with_rule(self, conclusion: Fact, premises: [Fact]) -> Ledger {
  Ledger { ..self, rules: @rules + [Rule { conclusion, premises }] }
}

pub spec fn Ledger.without(self, withdrawn: [Fact]) -> Ledger {
  Ledger { ..self, evidence: @evidence.filter(fact => not withdrawn.has(fact)) }
}

// A number of levels, which has no upper limit as an Int's would.
pub spec data Depth { levels: Int }

// Whether the fact can be built up from standing evidence.
pub spec fn Ledger.builds(self, fact: Fact) -> Bool {
  any depth: Depth { @builds_within(fact, depth.levels) }
}

pub spec fn Ledger.builds_within(self, fact: Fact, levels: Int) -> Bool {
  decreases levels

  @evidence.has(fact)
    or (levels > 0 and any rule in @rules {
      rule.conclusion == fact
        and every premise in rule.premises { @builds_within(premise, levels - 1) }
    })
}
