// A collector for derived facts. A claim lives only while every premise of at least one of its
// justifications lives, all the way down to standing evidence.

pub module

import ./ledger
import ./network { Network }
import ./notice as notices
import ./outline
import ./slots { Slots }

// A handle for a piece of evidence or a claim, which can be copied, compared and used as a key.
// Once its fact has fallen, it never finds anything again. Use it only with the heap that it came
// from.
pub type Fact = slots.Fact

// Why a call was refused. A call that's refused changes nothing.
pub type Refusal =
  | gone(Fact)   // The fact has been withdrawn, or has fallen.
  | no_premises  // A claim that rested on nothing could never fall.
  | not_a_claim(Fact)
  | not_evidence(Fact)
  | full
  | no_such_justification(Fact)  // The claim has none with just the chosen premises, in that order.
  | circular(Fact)               // A chosen premise is the claim, or has it in its tree.

Refusal is Shown {
  fn text(self) -> Text {
    match self {
      :gone(fact) => "{fact} no longer stands"
      :no_premises => "a justification needs at least one premise"
      :not_a_claim(fact) =>
        "{fact} is evidence, and only a claim can have a justification given, struck or chosen"
      :not_evidence(fact) => "{fact} is a claim, and only evidence can be withdrawn"
      :full => "the heap can't hold more than {slots.max_count} facts, or as many premises"
      :no_such_justification(fact) =>
        "{fact} has no justification with those premises in that order"
      :circular(fact) => "{fact} would be beneath itself in its own tree"
    }
  }
}

// A fact that a withdrawal or a notice removed, with the value that the heap held for it.
pub data Fallen<T: Owned> { fact: Fact, value: T }

// One entry of a change notice: `withdraw(evidence)`, `strike(claim, premises)` or `retire(claim)`.
pub type Entry = notices.Entry

// All that a notice does: the facts that are `removed`, the `claims` that change, and the entries
// that are `skipped`.
pub type Impact = notices.Impact

// A claim's `fact`, whether it `fell`, the justifications that it `lost`, and how it `moved`.
pub type ClaimChange = notices.ClaimChange

// A lost justification's `premises`, whether it `was_struck`, and which premises were `removed`.
pub type Loss = notices.Loss

// The premises that a survivor rested on `before` the notice, and those that it rests on `after`.
pub type Move = notices.Move

// The impact of a notice that was applied, and the value of each fact in its `removed`, in order.
pub data Applied<T: Owned> { impact: Impact, fallen: List<Fallen<T>> }

// One row of a supporting tree, with a `fact`, a `depth` and a `basis`. The root's depth is 0.
pub type TreeRow = outline.TreeRow

// What a row rests on: `evidence` needs nothing, `premises` is followed by a row one level deeper
// for each premise, and `shown_above` is a claim whose own tree is complete in earlier rows.
pub type Basis = outline.Basis

// What a heap has been told, for claims to use: its standing evidence, and every justification that
// it was given and that hasn't been struck.
pub type Ledger = ledger.Ledger

// One of a ledger's justifications, with its `conclusion` and its `premises`.
pub type Rule = ledger.Rule

// Holds evidence and claims, each with a value of yours.
pub type FactHeap<T: Owned> {
  values: Slots<T>,
  network: Network,
  pub readonly ledger: ProofOnly<Ledger> = proof_only(Ledger {}),
}
  // The values, the network and the ledger are about the same facts.
  claim are_in_step(@values, @network, @ledger)
  // A fact stands exactly when it can be built up from standing evidence.
  claim every fact: Fact { @has(fact) == @ledger.builds(fact) }
  // Evidence stands until it's withdrawn, and nothing else counts as evidence.
  claim every fact: Fact { @is_evidence(fact) == @ledger.evidence.has(fact) }
  // No call brings back a fact that fell, or gives its handle to another.
  claim every pub method except [get] {
    every fact: Fact {
      if (old self).has_reclaimed(fact) { @has_reclaimed(fact) and not @has(fact) }
    }
  }
  // The limits stay as they were made.
  claim every pub method except [get] { @limits() == (old self).limits() }

// The most facts, and the most premises, that the heap can hold.
spec fn FactHeap.limits(self) -> (u32, u32) { (@values.capacity, @network.max_premises) }

spec fn are_in_step<T: Owned>(values: Slots<T>, links: Network, record: Ledger) -> Bool {
  // So a new fact can't complete an old justification.
  names_no_future_fact = every rule in record.rules {
    every fact in rule.premises { links.has(fact) or values.is_spent(fact) }
  }

  links.is_settled()
    and links.is_idle()
    and links.follows(record)
    and links.matches(values)
    and names_no_future_fact
    and links.agrees_on_kinds()
}

// Whether the fact was once in the heap, and has been removed.
pub spec fn FactHeap.has_reclaimed(self, fact: Fact) -> Bool { @values.is_spent(fact) }

// Whether the fact is this heap's evidence, standing or not. No withdrawal changes that, so none
// changes whether another is refused.
pub spec fn FactHeap.can_withdraw(self, fact: Fact) -> Bool {
  fact.is_evidence and @values.has_issued(fact)
}

// Whether this heap gave the handle out, though its fact may be gone. No withdrawal or notice
// changes that, so none changes whether a notice is refused.
pub spec fn FactHeap.has_issued(self, fact: Fact) -> Bool { @values.has_issued(fact) }

pub spec fn FactHeap.can_apply(self, notice: [Entry]) -> Bool {
  every entry in notice { entry.is_well_formed() and @has_issued(entry.subject()) }
}

// What a refusal says is true of one of the notice's entries.
spec fn FactHeap.explains_notice(self, why: Refusal, notice: [Entry]) -> Bool {
  any entry in notice {
    match why {
      :gone(fact) => entry.subject() == fact and not @has_issued(fact)
      :no_premises => entry is :strike(_, premises) and premises.is_empty()
      :not_a_claim(fact) =>
        entry.subject() == fact and fact.is_evidence and entry is not :withdraw(_)
      :not_evidence(fact) => entry == :withdraw(fact) and not fact.is_evidence
      :full | :no_such_justification(_) | :circular(_) => false
    }
  }
}

// What a refusal says is true, of a call that named these facts and gave this list.
spec fn FactHeap.explains(self, why: Refusal, named: [Fact], list: [Fact]) -> Bool {
  match why {
    :gone(fact) => named.has(fact) and not @has(fact)
    :no_premises => list.is_empty()
    :not_a_claim(fact) => named.has(fact) and @is_evidence(fact)
    :not_evidence(fact) => named.has(fact) and @has(fact) and not @is_evidence(fact)
    :full => not (@values.has_room() and @network.has_room(list.size))
    :no_such_justification(_) | :circular(_) => false
  }
}

// The fact is new, and every other one is as it was.
spec fn only_adds<T: Owned>(before: FactHeap<T>, after: FactHeap<T>, fact: Fact) -> Bool {
  not before.has(fact) and every other: Fact {
    other == fact or identical(after.get(other), before.get(other))
  }
}

// So no addition makes or undoes a choice.
spec fn moves_nothing<T: Owned>(before: FactHeap<T>, after: FactHeap<T>) -> Bool {
  every fact: Fact {
    after.is_chosen(fact) == before.is_chosen(fact)
      and if before.has(fact) { after.beneath(fact) == before.beneath(fact) }
  }
}

pub fn FactHeap.new() -> FactHeap<T> {
  claim result.ledger == Ledger {}
  claim result.limits() == (u32.max_value(), u32.max_value())
  claim never panics
  claim terminates

  FactHeap { values: Slots.new(slots.max_count), network: Network.new(slots.max_count) }
}

// Adds a fact that needs no justification, and stands until it's withdrawn.
pub fn FactHeap.add_evidence(edit self, take value: T) -> Fact fails Refusal {
  claim fails == not (old @values).has_room()
  claim if fails { fails :full and identical(self, old self) }
  claim if succeeds {
    only_adds(old self, self, result) and identical(@get(result), some(old value))
  }

  claim if succeeds { @ledger == (old @ledger).with_evidence(result) }
  claim moves_nothing(old self, self)
  claim never panics
  claim terminates

  if not @values.has_room() { fail :full }
  fact = @values.add(value, is_evidence: true)
  @network.add_evidence(fact)
  @ledger = proof_only(@ledger.with_evidence(fact))
  proof network.survivors_are_built(@network, @ledger)
  fact
}

// Adds a claim with its first justification, whose premises all have to stand.
pub fn FactHeap.add_claim(edit self, take value: T, premises: [Fact]) -> Fact fails Refusal {
  claim succeeds == ((old self).accepts(premises) and (old @values).has_room())
  claim if fails why {
    identical(self, old self) and @explains(why, premises, premises)
  }

  claim if succeeds {
    only_adds(old self, self, result) and identical(@get(result), some(old value))
  }

  claim if succeeds { @ledger == (old @ledger).with_rule(result, premises) }
  claim moves_nothing(old self, self)
  claim never panics except [Network.ranks_are_used_up]
  claim terminates

  @check_premises(premises)
  if not @values.has_room() { fail :full }
  fact = @values.add(value, is_evidence: false)
  @network.add_claim(fact, premises)
  @ledger = proof_only(@ledger.with_rule(fact, premises))
  proof network.survivors_are_built(@network, @ledger)
  fact
}

// Gives a claim another justification, whose premises all have to stand. They may themselves rest
// on the claim, but such a circle never keeps it alive.
pub fn FactHeap.justify(edit self, conclusion: Fact, premises: [Fact]) fails Refusal {
  spec is_claim = (old self).has(conclusion) and not (old self).is_evidence(conclusion)

  claim succeeds == (is_claim and (old self).accepts(premises))
  claim if fails why {
    identical(self, old self) and @explains(why, [conclusion] + premises, premises)
  }

  claim identical(@values, old @values)
  claim if succeeds { @ledger == (old @ledger).with_rule(conclusion, premises) }
  claim moves_nothing(old self, self)
  claim never panics
  claim terminates

  if not @has(conclusion) { fail :gone(conclusion) }
  if conclusion.is_evidence { fail :not_a_claim(conclusion) }
  @check_premises(premises)
  @network.justify(conclusion, premises)
  @ledger = proof_only(@ledger.with_rule(conclusion, premises))
  proof network.survivors_are_built(@network, @ledger)
}

spec fn FactHeap.accepts(self, premises: [Fact]) -> Bool {
  premises.size > 0 and @network.has_room(premises.size) and every fact in premises { @has(fact) }
}

fn FactHeap.check_premises(self, premises: [Fact]) fails Refusal {
  if premises.is_empty() { fail :no_premises }
  for premise in premises {
    if not @has(premise) { fail :gone(premise) }
  }

  if not @network.has_room(premises.size) { fail :full }
}

// Chooses which of a claim's justifications its tree shows, by its premises in the order given. No
// other claim moves. The choice lasts until the next one for this claim, or until the justification
// is struck or loses a premise. It only ends sooner if a loss makes the choices lead into a circle.
pub fn FactHeap.choose(edit self, conclusion: Fact, premises: [Fact]) fails Refusal {
  claim succeeds == (old self).can_choose(conclusion, premises)
  claim if fails why {
    identical(self, old self) and @explains_choice(why, conclusion, premises)
  }

  claim if succeeds { @beneath(conclusion) == premises and @is_chosen(conclusion) }
  claim every other: Fact {
    other == conclusion or @is_chosen(other) == (old self).is_chosen(other)
  }

  claim every other: Fact {
    if @has(other) and other != conclusion { @beneath(other) == (old self).beneath(other) }
  }

  claim identical(@values, old @values) and @ledger == old @ledger
  claim never panics except [Network.ranks_are_used_up]
  claim terminates

  // None of the first three refusals turns down a justification that the claim has.
  prove if @has_justification(conclusion, premises) {
    @has(conclusion) and not conclusion.is_evidence and premises.size > 0
  } by {
    network.held_rules_stand(@network, Rule { conclusion, premises })
  }

  if conclusion.is_evidence { fail :not_a_claim(conclusion) }
  if not @has(conclusion) { fail :gone(conclusion) }
  if premises.is_empty() { fail :no_premises }
  match @network.choose(conclusion, premises, @values) {
    :chosen => {}
    :missing => fail :no_such_justification(conclusion)
    :circular => fail :circular(conclusion)
  }
}

// The premises directly beneath a standing fact, in any tree that unfolds it.
pub spec fn FactHeap.beneath(self, fact: Fact) -> [Fact] { @network.support_of(fact) }

// Whether those premises are a writer's choice, which hasn't ended.
pub spec fn FactHeap.is_chosen(self, fact: Fact) -> Bool { @network.is_chosen(fact) }

// Whether the fact is the root, or is somewhere beneath it in its tree.
pub spec fn FactHeap.tree_has(self, root: Fact, fact: Fact) -> Bool {
  @network.tree_has(root, fact)
}

// Whether the justification was given, hasn't been struck, and still has every premise.
spec fn FactHeap.has_justification(self, conclusion: Fact, premises: [Fact]) -> Bool {
  @ledger.rules.has(Rule { conclusion, premises }) and every premise in premises { @has(premise) }
}

// The claim has the justification, and can show it without being beneath itself.
pub spec fn FactHeap.can_choose(self, conclusion: Fact, premises: [Fact]) -> Bool {
  @has_justification(conclusion, premises)
    and every premise in premises { not @tree_has(premise, conclusion) }
}

// What a refusal says is true of the choice.
spec fn FactHeap.explains_choice(self, why: Refusal, conclusion: Fact, premises: [Fact]) -> Bool {
  match why {
    :not_a_claim(fact) => fact == conclusion and fact.is_evidence
    :gone(fact) => fact == conclusion and not @has(fact)
    :no_premises => premises.is_empty()
    :no_such_justification(fact) => fact == conclusion and not @has_justification(fact, premises)
    :circular(fact) => fact == conclusion and any premise in premises { @tree_has(premise, fact) }
    :not_evidence(_) | :full => false
  }
}

// Withdraws evidence, and reclaims every claim that can't be built up without it. Returns all that
// was removed: first the evidence, in the order given, and then the claims that fell with it.
// Evidence that's already withdrawn is skipped, so calls that overlap can come in any order.
pub fn FactHeap.withdraw(edit self, evidence: [Fact]) -> List<Fallen<T>> fails Refusal {
  claim succeeds == every fact in evidence { (old self).can_withdraw(fact) }
  claim every fact: Fact { @can_withdraw(fact) == (old self).can_withdraw(fact) }
  claim every fact: Fact { @has_issued(fact) == (old self).has_issued(fact) }
  claim if fails why {
    identical(self, old self) and @explains(why, evidence, evidence)
  }

  claim if succeeds {
    every fact in evidence { not @has(fact) }
  }

  claim if succeeds { @ledger == (old @ledger).without(evidence) }
  claim if succeeds { accounts_for(old @values, @values, result) }
  claim network.moves_only_broken_trees(old @network, @network)
  claim network.keeps_choices(old @network, @network)
  claim never panics except [Network.ranks_are_used_up]
  claim terminates

  for fact in evidence {
    if fact.is_evidence and @values.has_issued(fact) { continue }
    if @has(fact) { fail :not_evidence(fact) }
    fail :gone(fact)
  }

  @network.withdraw(evidence.filter(fact => @has(fact)))
  @ledger = proof_only(@ledger.without(evidence))
  take_fallen(edit @values, @network, @ledger)
}

// Applies a change notice, whose entries take effect together, and reclaims every claim that can no
// longer be built up. Each entry is judged against the heap as it was before, and is skipped if it
// has nothing to act on, so notices that overlap can come in any order.
pub fn FactHeap.apply(edit self, notice: [Entry]) -> Applied<T> fails Refusal {
  claim succeeds == (old self).can_apply(notice)
  claim every fact: Fact { @has_issued(fact) == (old self).has_issued(fact) }
  claim if fails why { identical(self, old self) and @explains_notice(why, notice) }
  claim if succeeds { @ledger == notices.amended(old @ledger, notice) }
  claim if succeeds { accounts_for(old @values, @values, result.fallen) }
  claim network.moves_only_broken_trees(old @network, @network)
  claim network.keeps_choices(old @network, @network)
  claim if succeeds {
    network.is_true_impact(old @network, @network, notice, result.impact)
  }

  claim never panics except [Network.ranks_are_used_up]
  claim terminates

  @check_notice(notice)
  impact = @network.apply(notice, @values)
  @ledger = proof_only(notices.amended(@ledger, notice))
  Applied { impact, fallen: take_fallen(edit @values, @network, @ledger) }
}

// Returns exactly the impact or the refusal that `apply` would give next, and changes nothing. It
// takes the heap with `edit` only because it tries the notice in place, and then undoes it.
pub fn FactHeap.preview(edit self, notice: [Entry]) -> Impact fails Refusal {
  claim identical(self, old self)
  claim succeeds == @can_apply(notice)
  claim if fails why { @explains_notice(why, notice) }
  claim never panics except [Network.ranks_are_used_up]
  claim terminates

  @check_notice(notice)
  @network.preview(notice, @values)
}

// Nothing here depends on what still stands, or the order of notices would matter.
fn FactHeap.check_notice(self, notice: [Entry]) fails Refusal {
  for entry in notice {
    fact = entry.subject()
    if entry is :withdraw(_) {
      if not fact.is_evidence { fail :not_evidence(fact) }
    } else if fact.is_evidence {
      fail :not_a_claim(fact)
    }

    if entry is :strike(_, premises) and premises.is_empty() { fail :no_premises }
    if not @values.has_issued(fact) { fail :gone(fact) }
  }
}

// Ends a withdrawal or a notice that the network and the ledger have had, by bringing the values
// into step with them. It isn't a method, since the heap's claims don't hold until it's done.
fn take_fallen<T: Owned>(
  edit values: Slots<T>,
  links: Network,
  record: ProofOnly<Ledger>,
) -> List<Fallen<T>> {
  proved require are_in_step_but_for_fallen(values, links, record)
  claim are_in_step(values, links, record)
  claim every fact: Fact { links.has(fact) == record.builds(fact) }
  claim accounts_for(old values, values, result) and slots.vacates(old values, values, links.fallen)
  claim never panics

  proof network.survivors_are_built(links, record)
  var fallen = List<Fallen<T>>()
  for at, position in links.fallen {
    invariant accounts_for(old values, values, fallen)
      and slots.vacates(old values, values, links.fallen[..at])

    fact = values.fact_at(position)
    fallen.push(Fallen { fact, value: values.remove(position) })
  }

  fallen
}

// The network follows the ledger, but the values still include those that it lists as `fallen`.
spec fn are_in_step_but_for_fallen<T: Owned>(
  values: Slots<T>,
  links: Network,
  record: Ledger,
) -> Bool {
  by_position = values.extent() == links.extent() and every position: u32 {
    values.is_occupied(position) == (links.is_occupied(position) or links.fallen.has(position))
      and not (links.is_occupied(position) and links.fallen.has(position))
  }

  by_fact = every fact: Fact {
    links.has(fact) == (values.get(fact) is not none and not links.fallen.has(fact.position))
  }

  names_no_future_fact = every rule in record.rules {
    every fact in rule.premises { values.get(fact) is not none or values.is_spent(fact) }
  }

  links.is_settled()
    and links.is_idle()
    and links.follows(record)
    and links.agrees_on_kinds()
    and links.fallen.all_distinct(position => position)
    and by_position
    and by_fact
    and names_no_future_fact
}

// The list has exactly the facts that were removed, once each and with their values.
spec fn accounts_for<T: Owned>(before: Slots<T>, after: Slots<T>, fallen: [Fallen<T>]) -> Bool {
  each_was_removed = every one in fallen {
    identical(before.get(one.fact), some(one.value)) and after.is_spent(one.fact)
  }

  none_is_repeated = every later in 0..fallen.size {
    every earlier in 0..later { fallen[earlier].fact != fallen[later].fact }
  }

  none_is_missing = every fact: Fact {
    identical(after.get(fact), before.get(fact)) or any one in fallen { one.fact == fact }
  }

  each_was_removed and none_is_repeated and none_is_missing
}

// Returns a fact's value, which can be changed in place, or none if the fact has fallen.
pub fn FactHeap.get(self, fact: Fact) -> edit T? { @values.get(fact) }

// Says whether a fact still stands.
pub fn FactHeap.has(self, fact: Fact) -> Bool { @values.get(fact) is not none }

// Says whether a fact is evidence that still stands.
pub fn FactHeap.is_evidence(self, fact: Fact) -> Bool { @has(fact) and fact.is_evidence }

// Lists the premises of each complete justification that a fact has, starting with the one that it
// rests on now. The list is empty for evidence, and there's none if the fact has fallen.
pub fn FactHeap.justifications(self, fact: Fact) -> List<List<Fact>>? {
  claim (result is not none) == @has(fact)
  claim if result is some(found) {
    every premises: List<Fact> {
      found.has(premises)
        == (@ledger.rules.has(Rule { conclusion: fact, premises })
          and every premise in premises { @has(premise) })
    }
  }

  claim if result is some(found) and not fact.is_evidence {
    found.size > 0 and found[0] == @beneath(fact)
  }

  claim never panics
  claim terminates

  if not @has(fact) { return none }
  @network.justifications_of(fact, @values)
}

// Returns the tree that supports a fact, in the order that an outline would print it, or none if
// the fact has fallen. It takes time in proportion to its rows.
pub fn FactHeap.supporting_tree(self, fact: Fact) -> List<TreeRow>? {
  claim (result is not none) == @has(fact)
  claim if result is some(rows) {
    outline.is_sound_tree(@ledger, fact, rows) and every row in rows { @has(row.fact) }
  }

  // So a move in an impact is a change in what's directly beneath the root.
  claim if result is some(rows) { outline.children(rows, 0) == @network.support_of(fact) }

  // Every tree that unfolds a claim shows the same premises beneath it.
  claim if result is some(rows) {
    every at, row in rows {
      if row.basis == :premises { outline.children(rows, at) == @beneath(row.fact) }
    }
  }

  claim never panics
  claim terminates

  if not @has(fact) { return none }
  @network.tree_of(fact, @values)
}

// Counts the evidence and the claims that stand.
pub fn FactHeap.size(self) -> Size {
  claim result == @facts().size

  @values.size
}

// Lists every fact that stands, in no particular order. Only this call looks at the whole heap.
pub fn FactHeap.facts(self) -> List<Fact> {
  claim every fact: Fact { result.has(fact) == @has(fact) }
  claim never panics
  claim terminates

  @values.facts()
}
