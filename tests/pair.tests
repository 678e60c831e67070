// Makes each change to both a heap and the model, and checks that they give the same answers.
import support { ClaimChange, Entry, Fact, FactHeap, Loss, Move, TreeRow }
import ./model { Change, Model, Rule, strikes }

// A fact's value in the heap is its number.
pub data Pair {
  heap: FactHeap<Int> = FactHeap.new(),
  model: Model = Model {},
  facts: List<Fact> = [],

  // The numbers of all the evidence, standing or not.
  reports: List<Int> = [],
}

pub fn Pair.handles(self, numbers: [Int]) -> List<Fact> { numbers.map(number => @facts[number]) }

pub fn Pair.numbers(self, facts: [Fact]) -> List<Int> {
  facts.map(fact => @heap.get(fact) else panic("the heap named a fact that it doesn't hold"))
}

pub fn Pair.add_evidence(edit self) {
  @model.standing_evidence.push(@facts.size)
  @reports.push(@facts.size)
  @facts.push(@heap.add_evidence(@facts.size))
}

pub fn Pair.add_claim(edit self, premises: [Int]) {
  @model.rules.push(Rule { conclusion: @facts.size, premises })
  @model.shown[@facts.size] = premises
  @facts.push(@heap.add_claim(@facts.size, @handles(premises)))
}

pub fn Pair.justify(edit self, conclusion: Int, premises: [Int]) {
  @model.rules.push(Rule { conclusion, premises })
  @heap.justify(@facts[conclusion], @handles(premises))
}

pub fn Pair.choose(edit self, rule: Rule) {
  (fact, premises) = (@facts[rule.conclusion], @handles(rule.premises))
  if not @model.survivors().has(rule.conclusion) {
    expect @heap.choose(fact, premises) fails :gone(fact)
  } else if not @model.complete_rules().has(rule) {
    expect @heap.choose(fact, premises) fails :no_such_justification(fact)
  } else if @model.trees(rule.premises).has(rule.conclusion) {
    expect @heap.choose(fact, premises) fails :circular(fact)
  } else {
    @heap.choose(fact, premises)
    @model.shown[rule.conclusion] = rule.premises
    @model.chosen.add(rule.conclusion)
  }

  @expect_agreement()
}

// A claim may move if its tree used something that's gone, and the heap says where to. But one
// whose choice survives may only move if it's stuck. Every other claim has to stay as it was.
fn Pair.accept_moves(edit self) {
  (survivors, rules) = (@model.survivors(), @model.complete_rules())
  broken = @model.shown.filter_map((conclusion, premises) => {
    if rules.has(Rule { conclusion, premises }) { none } else { conclusion }
  })

  free_to_move = survivors.filter(number => @model.trees([number]).any(used => broken.has(used)))
  @model.chosen.retain(number => not broken.has(number))
  (before, stuck) = (copy @model, @model.stuck())
  for number in free_to_move {
    premises = @numbers(beneath(@heap, @facts[number]))
    if premises != @model.shown.get(number) {
      expect not @model.chosen.has(number) or stuck.has(number)
      _ = @model.chosen.swap_remove(number)
      @model.shown[number] = premises
    }
  }

  expect before.can_give_way(before.chosen.difference(@model.chosen).keys())
}

pub fn Pair.withdraw(edit self, evidence: [Int]) {
  before = copy @model
  @model.standing_evidence.retain(number => not evidence.has(number))

  fallen = @heap.withdraw(@handles(evidence))
  expect fallen.all(one => one.fact == @facts[one.value])
  expect_removed(before, @model, evidence, fallen.map(one => one.value))
  @accept_moves()
  @expect_agreement()
}

pub fn Pair.entries(self, notice: [Change]) -> List<Entry> {
  notice.map(change => match change {
    :withdraw(number) => Entry.withdraw(@facts[number])
    :strike(rule) => Entry.strike(@facts[rule.conclusion], @handles(rule.premises))
    :retire(number) => Entry.retire(@facts[number])
  })
}

pub fn Pair.apply(edit self, notice: [Change]) {
  before = copy self
  @model.apply(notice)

  impact = @heap.preview(@entries(notice))
  applied = @heap.apply(@entries(notice))
  expect applied.impact == impact and applied.fallen.map(one => one.fact) == impact.removed
  removed = before.numbers(impact.removed)
  expect applied.fallen.map(one => one.value) == removed

  named = notice.filter_map(change => if change is :withdraw(number) { number } else { none })
  expect_removed(before.model, @model, named, removed)
  expect impact.skipped == @entries(Set.of(notice).keys().filter(one => before.model.skips(one)))
  @expect_changes(before, notice, impact.claims)
  @accept_moves()
  @expect_agreement()
}

// Just what the model lost was removed, starting with the standing evidence that was named.
fn expect_removed(before: Model, after: Model, named: [Int], removed: [Int]) {
  survivors = after.survivors()
  expect removed.sorted() == before.survivors().filter(number => not survivors.has(number))

  evidence = Set.of(named).keys().filter(number => before.standing_evidence.has(number))
  expect removed[..evidence.size] == evidence
}

// Each claim that the notice changed is listed once, and no other. Its losses can be in any order.
fn Pair.expect_changes(self, before: Pair, notice: [Change], changes: [ClaimChange]) {
  expect changes.all(change => before.heap.has(change.fact))
  (rules, survivors) = (before.model.complete_rules(), @model.survivors())
  for number in before.model.survivors() {
    fact = @facts[number]
    fell = not survivors.has(number) and not @reports.has(number)
    lost = @losses(rules.filter(rule => rule.conclusion == number), notice, survivors)
    move = Move { before: beneath(before.heap, fact), after: beneath(@heap, fact) }
    moved = if survivors.has(number) and move.before != move.after { some(move) } else { none }

    listed = changes.filter(change => change.fact == fact)
    expect listed.size == Int(fell or not lost.is_empty() or moved is not none)
    for change in listed {
      expect change.fell == fell and change.moved == moved and change.lost.size == lost.size
      expect lost.all(loss => change.lost.count(x => x == loss) == lost.count(x => x == loss))
    }
  }
}

// Describes each of these justifications that the notice struck, or that lost a premise.
fn Pair.losses(self, rules: [Rule], notice: [Change], survivors: [Int]) -> List<Loss> {
  rules
    .map(rule => Loss {
      premises: @handles(rule.premises),
      was_struck: strikes(notice, rule),
      removed: @handles(rule.premises.filter(premise => not survivors.has(premise))),
    })
    .filter(loss => loss.was_struck or not loss.removed.is_empty())
}

// The premises directly beneath a fact in its tree.
fn beneath(heap: FactHeap<Int>, fact: Fact) -> List<Fact> {
  (heap.supporting_tree(fact) else []).filter(row => row.depth == 1).map(row => row.fact)
}

pub fn Pair.expect_agreement(self) {
  survivors = @model.survivors()
  expect @numbers(@heap.facts()).sorted() == survivors and @heap.size() == survivors.size

  for number, fact in @facts {
    expect @heap.has(fact) == survivors.has(number)
    expect @heap.is_evidence(fact) == @model.standing_evidence.has(number)
    expect (@heap.supporting_tree(fact) is not none) == survivors.has(number)
    kept = @heap.justifications(fact) else continue
    complete = @model.rules.filter(rule => {
      rule.conclusion == number and rule.premises.all(premise => survivors.has(premise))
    })

    expect kept.map(facts => @numbers(facts)).sorted() == complete.map(r => r.premises).sorted()
    expect @numbers(beneath(@heap, fact)) == (@model.shown.get(number) else [])
    @expect_sound_tree(fact)
  }
}

fn Pair.expect_sound_tree(self, fact: Fact) {
  rows = @heap.supporting_tree(fact) else []
  var built = Set<Int>()
  expect rows[0].fact == fact and rows[0].depth == 0
  expect @check_subtree(rows, 0, edit built) == rows.size

  // The tree uses the justification that's listed first.
  listed = @heap.justifications(fact) else []
  expect rows.filter(row => row.depth == 1).map(row => row.fact) == (listed.first() else [])
}

// Builds up the fact in one row by the model's rules, and returns where its subtree ends. A claim
// only counts as built after its premises are, so a circle can't pass.
fn Pair.check_subtree(self, rows: [TreeRow], at: Int, edit built: Set<Int>) -> Int {
  number = @numbers([rows[at].fact])[0]
  var end = at + 1
  match rows[at].basis {
    :evidence => { expect @model.standing_evidence.has(number) }
    :shown_above => { expect built.has(number) }
    :premises => {
      var premises = List<Fact>()
      while end < rows.size and rows[end].depth == rows[at].depth + 1 {
        premises.push(rows[end].fact)
        end = @check_subtree(rows, end, edit built)
      }

      expect @model.rules.has(Rule { conclusion: number, premises: @numbers(premises) })
      expect not built.has(number)
      built.add(number)
    }
  }

  end
}
