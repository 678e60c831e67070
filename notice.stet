// A change notice, which is a list of entries, and the impact that it has on a heap.

import ./ledger { Ledger, Rule }
import ./slots { Fact }

pub type Entry =
  | withdraw(Fact)            // Evidence.
  | strike(Fact, List<Fact>)  // A claim's justification, by its premises in the order given.
  | retire(Fact)              // A claim, which loses all of its justifications.

// The evidence or the claim that the entry is about.
pub fn Entry.subject(self) -> Fact {
  match self {
    :withdraw(fact) | :strike(fact, _) | :retire(fact) => fact
  }
}

pub data Impact {
  // Starts with the evidence, in the order given.
  removed: List<Fact>,

  // Those that fell come first.
  claims: List<ClaimChange>,

  // The entries that had nothing to act on, in the order given.
  skipped: List<Entry>,
}

// A claim that fell, lost a justification or moved. Only a survivor can have moved.
pub data ClaimChange { fact: Fact, fell: Bool, lost: List<Loss>, moved: Move? }

// A justification that a claim lost, and those of its premises that the notice removed.
pub data Loss { premises: List<Fact>, was_struck: Bool, removed: List<Fact> }

// The premises directly beneath a claim in its supporting tree, which differ.
pub data Move { before: List<Fact>, after: List<Fact> }

pub spec fn Entry.strikes(self, rule: Rule) -> Bool {
  match self {
    :withdraw(_) => false
    :strike(fact, premises) => fact == rule.conclusion and premises == rule.premises
    :retire(fact) => fact == rule.conclusion
  }
}

pub spec fn strikes(notice: [Entry], rule: Rule) -> Bool {
  any entry in notice { entry.strikes(rule) }
}

// The entry names the right kind of fact, and a strike names at least one premise.
pub spec fn Entry.is_well_formed(self) -> Bool {
  match self {
    :withdraw(fact) => fact.is_evidence
    :strike(fact, premises) => not fact.is_evidence and premises.size > 0
    :retire(fact) => not fact.is_evidence
  }
}

// What a heap has been told, once it has been given the notice too.
pub spec fn amended(record: Ledger, notice: [Entry]) -> Ledger {
  Ledger {
    evidence: record.evidence.filter(fact => not notice.has(:withdraw(fact))),
    rules: record.rules.filter(rule => not strikes(notice, rule)),
  }
}
