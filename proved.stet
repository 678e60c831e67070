// Laws about several calls, and about the harm that must never happen. This file is only here for
// its proofs, and the package's users can't import it.
import ./ledger { Depth }
import ./notice { strikes }
import ./outline { children }
import ./support { Entry, Fact, FactHeap, Ledger, Refusal, Rule }

pub type Call = withdraw(List<Fact>) | apply(List<Entry>)

spec fn are_withdrawals(calls: [Call]) -> Bool {
  every call in calls { call is :withdraw(_) }
}

// One of the withdrawals among these calls names the fact.
spec fn names(calls: [Call], fact: Fact) -> Bool {
  any call in calls { call is :withdraw(batch) and batch.has(fact) }
}

// The same calls are made, whatever they name.
spec fn are_reordered(one: [Call], other: [Call]) -> Bool {
  (every call in one { other.has(call) }) and every call in other { one.has(call) }
}

// The same standing evidence is withdrawn, however it's split into calls or repeated.
spec fn are_rebatched(heap: FactHeap<Int>, one: [Call], other: [Call]) -> Bool {
  are_withdrawals(one) and are_withdrawals(other) and every fact: Fact {
    names(one, fact) == names(other, fact) and if names(one, fact) { heap.is_evidence(fact) }
  }
}

// One of these calls isn't refused, and withdraws the fact.
spec fn take_evidence(heap: FactHeap<Int>, calls: [Call], fact: Fact) -> Bool {
  any call in calls {
    match call {
      :withdraw(batch) => batch.has(fact) and every named in batch { heap.can_withdraw(named) }
      :apply(notice) => notice.has(:withdraw(fact)) and heap.can_apply(notice)
    }
  }
}

// One of these calls isn't refused, and strikes the justification.
spec fn take_rule(heap: FactHeap<Int>, calls: [Call], rule: Rule) -> Bool {
  any call in calls {
    call is :apply(notice) and strikes(notice, rule) and heap.can_apply(notice)
  }
}

// The ledger has lost just what these calls take.
spec fn is_amended(before: FactHeap<Int>, after: FactHeap<Int>, calls: [Call]) -> Bool {
  evidence = every fact: Fact {
    after.is_evidence(fact) == (before.is_evidence(fact) and not take_evidence(before, calls, fact))
  }

  rules = every rule: Rule {
    after.ledger.rules.has(rule)
      == (before.ledger.rules.has(rule) and not take_rule(before, calls, rule))
  }

  evidence and rules and if are_withdrawals(calls) { after.ledger.rules == before.ledger.rules }
}

// Makes every call, even if an earlier one is refused.
fn call_in_turn(edit heap: FactHeap<Int>, calls: [Call]) {
  claim is_amended(old heap, heap, calls)

  for at, call in calls {
    invariant is_amended(old heap, heap, calls[..at])
    invariant every fact: Fact { heap.has_issued(fact) == (old heap).has_issued(fact) }

    match call {
      :withdraw(batch) => {
        _ = heap.withdraw(batch) catch _ {}
      }
      :apply(notice) => {
        _ = heap.apply(notice) catch _ {}
      }
    }
  }
}

// The order of notices and withdrawals never changes the final survivors, and nor does the way that
// evidence is split among withdrawals.
pub fn call_in_two_orders(
  heap: FactHeap<Int>,
  one_order: [Call],
  other_order: [Call],
) -> (FactHeap<Int>, FactHeap<Int>) {
  proved require are_reordered(one_order, other_order)
    or are_rebatched(heap, one_order, other_order)
  claim every fact: Fact { result.0.has(fact) == result.1.has(fact) }
  claim is_amended(heap, result.0, one_order)

  // No evidence is left standing because another call had named some of the same.
  claim if are_rebatched(heap, one_order, other_order) {
    every fact: Fact {
      if names(one_order, fact) { not result.0.has(fact) }
    }
  }

  var one = copy heap, other = copy heap
  call_in_turn(edit one, one_order)
  call_in_turn(edit other, other_order)
  proof take_the_same(heap, one_order, other_order)
  prove every fact: Fact {
    every depth: Depth {
      one.ledger.builds_within(fact, depth.levels) == other.ledger.builds_within(fact, depth.levels)
    }
  } by {
    ledger_has_no_order(one.ledger, other.ledger, depth.levels)
  }

  (one, other)
}

proof fn take_the_same(heap: FactHeap<Int>, one: [Call], other: [Call]) {
  require are_reordered(one, other) or are_rebatched(heap, one, other)
  claim every fact: Fact {
    take_evidence(heap, one, fact) == take_evidence(heap, other, fact)
  }

  claim every rule: Rule { take_rule(heap, one, rule) == take_rule(heap, other, rule) }

  if are_rebatched(heap, one, other) {
    prove every fact: Fact { take_evidence(heap, one, fact) == names(one, fact) }
    prove every fact: Fact { take_evidence(heap, other, fact) == names(other, fact) }
  }
}

proof fn ledger_has_no_order(one: Ledger, other: Ledger, levels: Int) {
  require every rule: Rule { one.rules.has(rule) == other.rules.has(rule) }
  require every fact: Fact { one.evidence.has(fact) == other.evidence.has(fact) }
  decreases levels
  claim every fact: Fact {
    one.builds_within(fact, levels) == other.builds_within(fact, levels)
  }

  if levels > 0 { ledger_has_no_order(one, other, levels - 1) }
}

// Nothing that was taken back goes on counting, and no report is lost unless it was named.
pub fn take_back(edit heap: FactHeap<Int>, notice: [Entry]) fails Refusal {
  claim if succeeds {
    every entry in notice {
      match entry {
        :withdraw(fact) | :retire(fact) => not heap.has(fact)
        :strike(fact, premises) => not heap.ledger.rules.has(Rule { conclusion: fact, premises })
      }
    }
  }

  claim every fact: Fact {
    if (old heap).is_evidence(fact) and not notice.has(:withdraw(fact)) { heap.has(fact) }
  }

  _ = heap.apply(notice)
}

// A preview gives exactly the impact or the refusal that applying the notice next does.
pub fn preview_foretells(edit heap: FactHeap<Int>, notice: [Entry]) -> Bool {
  claim result

  foretold = heap.preview(notice) catch expected {
    _ = heap.apply(notice) catch why { return why == expected }
    return false
  }

  applied = heap.apply(notice) catch _ { return false }
  applied.impact == foretold
}

// What a reader sees after a choice: the chosen premises are beneath the claim in its own tree and
// in any other that unfolds it, and they come first among its justifications.
pub fn show_choice(edit heap: FactHeap<Int>, conclusion: Fact, premises: [Fact], root: Fact)
    fails Refusal {
  claim if succeeds {
    heap.supporting_tree(conclusion) is some(rows) and children(rows, 0) == premises
  }

  claim if succeeds and heap.supporting_tree(root) is some(rows) {
    every at, row in rows {
      if row.fact == conclusion and row.basis == :premises { children(rows, at) == premises }
    }
  }

  claim if succeeds {
    heap.justifications(conclusion) is some(found) and found.size > 0 and found[0] == premises
  }

  heap.choose(conclusion, premises)
}

// A writer is never refused a justification that's made only of evidence.
pub proof fn evidence_can_be_chosen(heap: FactHeap<Int>, rule: Rule) {
  require heap.ledger.rules.has(rule)
    and every premise in rule.premises { heap.is_evidence(premise) }
  claim heap.can_choose(rule.conclusion, rule.premises)
}

// Each justification that any of these claims was given needs another of them, or a fact that's
// gone.
spec fn have_only_one_another(heap: FactHeap<Int>, claims: [Fact]) -> Bool {
  (every fact in claims { not heap.is_evidence(fact) }) and every rule in heap.ledger.rules {
    if claims.has(rule.conclusion) {
      any premise in rule.premises { claims.has(premise) or not heap.has(premise) }
    }
  }
}

// Claims that only justify one another all fall, and a justification that's missing even one
// premise supports nothing.
pub proof fn circles_fall(heap: FactHeap<Int>, claims: [Fact]) {
  require have_only_one_another(heap, claims)
  claim every fact in claims { not heap.has(fact) }

  prove every depth: Depth {
    every fact in claims { not heap.ledger.builds_within(fact, depth.levels) }
  } by {
    circle_is_not_built(heap, claims, depth)
  }
}

proof fn circle_is_not_built(heap: FactHeap<Int>, claims: [Fact], depth: Depth) {
  require have_only_one_another(heap, claims)
  decreases depth.levels
  claim every fact in claims { not heap.ledger.builds_within(fact, depth.levels) }

  if depth.levels > 0 {
    lower = Depth { levels: depth.levels - 1 }
    circle_is_not_built(heap, claims, lower)
  }
}

// No claim is ever lost while one of its justifications has every premise.
pub proof fn supported_claims_stand(heap: FactHeap<Int>) {
  claim every rule in heap.ledger.rules {
    if every premise in rule.premises { heap.has(premise) } { heap.has(rule.conclusion) }
  }
}

// The lookups agree about whether a fact stands, and no handle makes one panic or loop, even if it
// came from another heap.
pub fn lookups_agree(heap: FactHeap<Int>, fact: Fact) -> Bool {
  claim result
  claim never panics
  claim terminates

  stands = heap.has(fact)
  facts = heap.facts()
  facts.has(fact) == stands
    and facts.size == heap.size()
    and (heap.get(fact) is not none) == stands
    and (heap.justifications(fact) is not none) == stands
    and (heap.supporting_tree(fact) is not none) == stands
    and (stands or not heap.is_evidence(fact))
}
