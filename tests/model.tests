// Compares the package with a plain model, which is written from SPEC.md and NOTES.md, and shares
// no code with it.
import random
import support { ClaimChange, Entry, Fact, FactHeap, Loss, Move, TreeRow }

// Facts are numbered in the order that they're added.
data Rule { conclusion: Int, premises: List<Int> }

type Change = withdraw(Int) | strike(Rule) | retire(Int)

// The model only forgets a justification that's struck, and works everything out afresh each time.
data Model {
  standing_evidence: List<Int> = [],
  rules: List<Rule> = [],

  // The premises directly beneath each claim in its tree.
  shown: Map<Int, List<Int>> = Map(),

  // The claims for which that's the writer's choice.
  chosen: Set<Int> = Set(),
}

fn Model.survivors(self) -> List<Int> {
  var built = Set.of(@standing_evidence)
  loop {
    size_before = built.size
    for rule in @rules {
      if rule.premises.all(premise => built.has(premise)) { built.add(rule.conclusion) }
    }

    if built.size == size_before { return built.keys().sorted() }
  }
}

fn Model.complete_rules(self) -> List<Rule> {
  survivors = @survivors()
  @rules.filter(rule => rule.premises.all(premise => survivors.has(premise)))
}

fn strikes(notice: [Change], rule: Rule) -> Bool {
  notice.has(:strike(rule)) or notice.has(:retire(rule.conclusion))
}

fn Model.apply(edit self, notice: [Change]) {
  @standing_evidence.retain(number => not notice.has(:withdraw(number)))
  @rules.retain(rule => not strikes(notice, rule))
}

fn Model.skips(self, change: Change) -> Bool {
  match change {
    :withdraw(number) | :retire(number) => not @survivors().has(number)
    :strike(rule) => not @complete_rules().has(rule)
  }
}

// The survivors that can't be built up while every choice is kept.
fn Model.stuck(self) -> List<Int> {
  rules = @rules.filter(rule => {
    not @chosen.has(rule.conclusion) or @shown.get(rule.conclusion) == rule.premises
  })

  built = Model { standing_evidence: @standing_evidence, rules }.survivors()
  @survivors().filter(number => not built.has(number))
}

// Whether these can give up their choices one at a time, and leave no claim stuck. Each has to be
// stuck then, with a spare that isn't, and to have no such claim beneath it.
fn Model.can_give_way(self, movers: [Int]) -> Bool {
  stuck = @stuck()
  if movers.is_empty() { return stuck.is_empty() }
  ready = @complete_rules()
    .filter(rule => stuck.has(rule.conclusion) and not rule.premises.any(one => stuck.has(one)))
    .map(rule => rule.conclusion)

  for mover in movers {
    if not ready.has(mover) { continue }
    if @trees([mover]).any(number => number != mover and ready.has(number)) { continue }
    var next = copy self
    _ = next.chosen.swap_remove(mover)
    if next.can_give_way(movers.filter(number => number != mover)) { return true }
  }

  false
}

// The facts in the trees of these.
fn Model.trees(self, roots: [Int]) -> List<Int> {
  var found = Set.of(roots)
  loop {
    size_before = found.size
    for number in found.keys() { found.extend(@shown.get(number) else []) }
    if found.size == size_before { return found.keys() }
  }
}

// Makes each change to both a heap and the model. A fact's value in the heap is its number.
type Pair {
  heap: FactHeap<Int> = FactHeap.new(),
  model: Model = Model {},
  facts: List<Fact> = [],

  // The numbers of all the evidence, standing or not.
  reports: List<Int> = [],
}

fn Pair.handles(self, numbers: [Int]) -> List<Fact> { numbers.map(number => @facts[number]) }

fn Pair.numbers(self, facts: [Fact]) -> List<Int> {
  facts.map(fact => @heap.get(fact) else panic("the heap named a fact that it doesn't hold"))
}

fn Pair.add_evidence(edit self) {
  @model.standing_evidence.push(@facts.size)
  @reports.push(@facts.size)
  @facts.push(@heap.add_evidence(@facts.size))
}

fn Pair.add_claim(edit self, premises: [Int]) {
  @model.rules.push(Rule { conclusion: @facts.size, premises })
  @model.shown[@facts.size] = premises
  @facts.push(@heap.add_claim(@facts.size, @handles(premises)))
}

fn Pair.justify(edit self, conclusion: Int, premises: [Int]) {
  @model.rules.push(Rule { conclusion, premises })
  @heap.justify(@facts[conclusion], @handles(premises))
}

fn Pair.choose(edit self, rule: Rule) {
  (fact, premises) = (@facts[rule.conclusion], @handles(rule.premises))
  if not @model.survivors().has(rule.conclusion) {
    expect @heap.choose(fact, premises) fails :gone(fact)
  } else if not @model.complete_rules().has(rule) {
    expect @heap.choose(fact, premises) fails :no_such_justification(fact)
  } else if @model.trees(rule.premises).has(rule.conclusion) {
    expect @heap.choose(fact, premises) fails :circular(fact)
  } else {
    @heap.choose(fact, premises)
    @model.shown[rule.conclusion] = rule.premises
    @model.chosen.add(rule.conclusion)
  }

  @expect_agreement()
}

// A claim may move if its tree used something that's gone, and the heap says where to. But one
// whose choice survives may only move if it's stuck. Every other claim has to stay as it was.
fn Pair.accept_moves(edit self) {
  (survivors, rules) = (@model.survivors(), @model.complete_rules())
  broken = @model.shown.filter_map((conclusion, premises) => {
    if rules.has(Rule { conclusion, premises }) { none } else { conclusion }
  })

  free_to_move = survivors.filter(number => @model.trees([number]).any(used => broken.has(used)))
  @model.chosen.retain(number => not broken.has(number))
  (before, stuck) = (copy @model, @model.stuck())
  for number in free_to_move {
    premises = @numbers(beneath(@heap, @facts[number]))
    if premises != @model.shown.get(number) {
      expect not @model.chosen.has(number) or stuck.has(number)
      _ = @model.chosen.swap_remove(number)
      @model.shown[number] = premises
    }
  }

  expect before.can_give_way(before.chosen.difference(@model.chosen).keys())
}

fn Pair.withdraw(edit self, evidence: [Int]) {
  before = copy @model
  @model.standing_evidence.retain(number => not evidence.has(number))

  fallen = @heap.withdraw(@handles(evidence))
  expect fallen.all(one => one.fact == @facts[one.value])
  expect_removed(before, @model, evidence, fallen.map(one => one.value))
  @accept_moves()
  @expect_agreement()
}

fn Pair.entries(self, notice: [Change]) -> List<Entry> {
  notice.map(change => match change {
    :withdraw(number) => Entry.withdraw(@facts[number])
    :strike(rule) => Entry.strike(@facts[rule.conclusion], @handles(rule.premises))
    :retire(number) => Entry.retire(@facts[number])
  })
}

fn Pair.apply(edit self, notice: [Change]) {
  before = copy self
  @model.apply(notice)

  impact = @heap.preview(@entries(notice))
  applied = @heap.apply(@entries(notice))
  expect applied.impact == impact and applied.fallen.map(one => one.fact) == impact.removed
  removed = before.numbers(impact.removed)
  expect applied.fallen.map(one => one.value) == removed

  named = notice.filter_map(change => if change is :withdraw(number) { number } else { none })
  expect_removed(before.model, @model, named, removed)
  expect impact.skipped == @entries(Set.of(notice).keys().filter(one => before.model.skips(one)))
  @expect_changes(before, notice, impact.claims)
  @accept_moves()
  @expect_agreement()
}

// Just what the model lost was removed, starting with the standing evidence that was named.
fn expect_removed(before: Model, after: Model, named: [Int], removed: [Int]) {
  survivors = after.survivors()
  expect removed.sorted() == before.survivors().filter(number => not survivors.has(number))

  evidence = Set.of(named).keys().filter(number => before.standing_evidence.has(number))
  expect removed[..evidence.size] == evidence
}

// Each claim that the notice changed is listed once, and no other. Its losses can be in any order.
fn Pair.expect_changes(self, before: Pair, notice: [Change], changes: [ClaimChange]) {
  expect changes.all(change => before.heap.has(change.fact))
  (rules, survivors) = (before.model.complete_rules(), @model.survivors())
  for number in before.model.survivors() {
    fact = @facts[number]
    fell = not survivors.has(number) and not @reports.has(number)
    lost = @losses(rules.filter(rule => rule.conclusion == number), notice, survivors)
    move = Move { before: beneath(before.heap, fact), after: beneath(@heap, fact) }
    moved = if survivors.has(number) and move.before != move.after { some(move) } else { none }

    listed = changes.filter(change => change.fact == fact)
    expect listed.size == Int(fell or not lost.is_empty() or moved is not none)
    for change in listed {
      expect change.fell == fell and change.moved == moved and change.lost.size == lost.size
      expect lost.all(loss => change.lost.count(x => x == loss) == lost.count(x => x == loss))
    }
  }
}

// Describes each of these justifications that the notice struck, or that lost a premise.
fn Pair.losses(self, rules: [Rule], notice: [Change], survivors: [Int]) -> List<Loss> {
  rules
    .map(rule => Loss {
      premises: @handles(rule.premises),
      was_struck: strikes(notice, rule),
      removed: @handles(rule.premises.filter(premise => not survivors.has(premise))),
    })
    .filter(loss => loss.was_struck or not loss.removed.is_empty())
}

// The premises directly beneath a fact in its tree.
fn beneath(heap: FactHeap<Int>, fact: Fact) -> List<Fact> {
  (heap.supporting_tree(fact) else []).filter(row => row.depth == 1).map(row => row.fact)
}

fn Pair.expect_agreement(self) {
  survivors = @model.survivors()
  expect @numbers(@heap.facts()).sorted() == survivors and @heap.size() == survivors.size

  for number, fact in @facts {
    expect @heap.has(fact) == survivors.has(number)
    expect @heap.is_evidence(fact) == @model.standing_evidence.has(number)
    expect (@heap.supporting_tree(fact) is not none) == survivors.has(number)
    kept = @heap.justifications(fact) else continue
    complete = @model.rules.filter(rule => {
      rule.conclusion == number and rule.premises.all(premise => survivors.has(premise))
    })

    expect kept.map(facts => @numbers(facts)).sorted() == complete.map(r => r.premises).sorted()
    expect @numbers(beneath(@heap, fact)) == (@model.shown.get(number) else [])
    @expect_sound_tree(fact)
  }
}

fn Pair.expect_sound_tree(self, fact: Fact) {
  rows = @heap.supporting_tree(fact) else []
  var built = Set<Int>()
  expect rows[0].fact == fact and rows[0].depth == 0
  expect @check_subtree(rows, 0, edit built) == rows.size

  // The tree uses the justification that's listed first.
  listed = @heap.justifications(fact) else []
  expect rows.filter(row => row.depth == 1).map(row => row.fact) == (listed.first() else [])
}

// Builds up the fact in one row by the model's rules, and returns where its subtree ends. A claim
// only counts as built after its premises are, so a circle can't pass.
fn Pair.check_subtree(self, rows: [TreeRow], at: Int, edit built: Set<Int>) -> Int {
  number = @numbers([rows[at].fact])[0]
  var end = at + 1
  match rows[at].basis {
    :evidence => { expect @model.standing_evidence.has(number) }
    :shown_above => { expect built.has(number) }
    :premises => {
      var premises = List<Fact>()
      while end < rows.size and rows[end].depth == rows[at].depth + 1 {
        premises.push(rows[end].fact)
        end = @check_subtree(rows, end, edit built)
      }

      expect @model.rules.has(Rule { conclusion: number, premises: @numbers(premises) })
      expect not built.has(number)
      built.add(number)
    }
  }

  end
}

// Picks one to three facts, and perhaps the same one twice.
fn pick_few(edit rng: random.Rng, numbers: [Int]) -> List<Int> {
  List.filled_by(1 + rng.below(3), _ => numbers[rng.below(numbers.size)])
}

// Most additions are further justifications, which makes many circles and rescues.
fn Pair.add_at_random(edit self, edit rng: random.Rng) {
  survivors = @model.survivors()
  claims = survivors.filter(number => not @model.standing_evidence.has(number))
  roll = rng.below(10)
  if roll < 2 or survivors.is_empty() {
    @add_evidence()
  } else if roll >= 5 and rng.choice(claims) is some(conclusion) {
    @justify(conclusion, pick_few(edit rng, survivors))
  } else {
    @add_claim(pick_few(edit rng, survivors))
  }
}

test "the survivors are the model's, through additions and withdrawals" (seed: u64) {
  var rng = random.new(seed), pair = Pair {}
  for _ in 0..12 {
    for _ in 0..rng.below(30) { pair.add_at_random(edit rng) }
    if rng.chance(0.2) and not pair.model.standing_evidence.is_empty() {
      pair.withdraw(pick_few(edit rng, pair.model.standing_evidence))
    } else if rng.choice(pair.model.standing_evidence) is some(evidence) {
      pair.withdraw([evidence])
    }
  }

  pair.expect_agreement()
}

test "the order of withdrawals never changes the survivors" (seed: u64) {
  var rng = random.new(seed), pair = Pair {}
  for _ in 0..120 { pair.add_at_random(edit rng) }
  var doomed = pair.handles(pair.model.standing_evidence.filter(_ => rng.chance(0.3)))

  var at_once = copy pair.heap
  _ = at_once.withdraw(doomed)
  for _ in 0..5 {
    rng.shuffle(edit doomed)
    var in_turn = copy pair.heap
    for fact in doomed { _ = in_turn.withdraw([fact]) }
    expect Set.of(in_turn.facts()) == Set.of(at_once.facts())
  }
}

test "withdrawals that overlap, or that are refused, can come in any order too" (seed: u64) {
  var rng = random.new(seed), pair = Pair {}
  for _ in 0..60 { pair.add_at_random(edit rng) }
  evidence = copy pair.model.standing_evidence
  anything = pair.model.survivors()
  var batches = List.filled_by(6, _ => {
    pick_few(edit rng, if rng.chance(0.5) { evidence } else { anything })
  })

  // A call takes effect unless it names a claim, even one that has fallen by then.
  for batch in batches {
    if batch.all(number => evidence.has(number)) {
      pair.model.standing_evidence.retain(number => not batch.has(number))
    }
  }

  for _ in 0..5 {
    rng.shuffle(edit batches)
    var heap = copy pair.heap
    for batch in batches {
      _ = heap.withdraw(pair.handles(batch)) catch _ {}
    }

    expect pair.numbers(heap.facts()).sorted() == pair.model.survivors()
  }
}

// Picks up to four entries, some of which name what's gone or a justification that was never given.
fn Pair.pick_notice(self, edit rng: random.Rng) -> List<Change> {
  rules = if rng.chance(0.7) { @model.complete_rules() } else { copy @model.rules }
  var notice = List<Change>()
  for _ in 0..rng.below(5) {
    rule = rng.choice(rules) else break
    premise = rule.premises[0]
    notice.push(match rng.below(8) {
      0 => :retire(rule.conclusion)
      1 => :strike(Rule { ..rule, premises: rule.premises.reversed() })
      2 | 3 if @reports.has(premise) => :withdraw(premise)
      else => :strike(rule)
    })
  }

  notice
}

test "an impact is the model's, through additions and notices" (seed: u64) {
  var rng = random.new(seed), pair = Pair {}
  for _ in 0..12 {
    for _ in 0..rng.below(20) { pair.add_at_random(edit rng) }
    pair.apply(pair.pick_notice(edit rng))
  }
}

// A few of these name a claim that fell, or a justification that's gone or was never given.
fn Pair.choose_at_random(edit self, edit rng: random.Rng) {
  rules = if rng.chance(0.9) { @model.complete_rules() } else { copy @model.rules }
  rule = rng.choice(rules) else return
  @choose(if rng.chance(0.9) { rule } else { Rule { ..rule, premises: rule.premises.reversed() } })
}

test "the trees are the model's, through choices, additions, notices and withdrawals" (seed: u64) {
  var rng = random.new(seed), pair = Pair {}
  for _ in 0..8 {
    for _ in 0..rng.below(15) { pair.add_at_random(edit rng) }
    for _ in 0..rng.below(15) { pair.choose_at_random(edit rng) }
    _ = pair.heap.preview(pair.entries(pair.pick_notice(edit rng)))
    if rng.chance(0.5) and rng.choice(pair.model.standing_evidence) is some(evidence) {
      pair.withdraw([evidence])
    } else {
      pair.apply(pair.pick_notice(edit rng))
    }
  }
}

// Gives the claims that use a report a new claim on a new report, and withdraws the old one.
fn Pair.replace_at_random(edit self, edit rng: random.Rng) {
  report = rng.choice(@model.standing_evidence) else return
  @add_evidence()
  @add_claim([@facts.size - 1])
  for rule in @model.complete_rules() {
    if rule.premises.has(report) and rng.chance(0.5) {
      @justify(rule.conclusion, [@facts.size - 1])
    }
  }

  if rng.chance(0.5) { @withdraw([report]) } else { @apply([:withdraw(report)]) }
}

test "choices last as the model's do, while reports are replaced" (seed: u64) {
  var rng = random.new(seed), pair = Pair {}
  for _ in 0..25 { pair.add_at_random(edit rng) }
  for _ in 0..6 {
    for _ in 0..rng.below(6) { pair.add_at_random(edit rng) }
    for _ in 0..rng.below(12) { pair.choose_at_random(edit rng) }
    pair.replace_at_random(edit rng)
  }
}

test "a heap that's given previews answers just as one that isn't" (seed: u64) {
  var rng = random.new(seed), previewed = Pair {}, plain = Pair {}
  for _ in 0..12 {
    for _ in 0..rng.below(20) {
      _ = previewed.heap.preview(previewed.entries(previewed.pick_notice(edit rng)))
      var twin = copy rng
      previewed.add_at_random(edit rng)
      plain.add_at_random(edit twin)
    }

    notice = plain.pick_notice(edit rng)
    previewed.model.apply(notice)
    plain.model.apply(notice)
    entries = plain.entries(notice)
    expect previewed.heap.apply(entries).impact == plain.heap.apply(entries).impact
    expect previewed.facts == plain.facts
    for fact in plain.facts {
      expect previewed.heap.supporting_tree(fact) == plain.heap.supporting_tree(fact)
      expect previewed.heap.justifications(fact) == plain.heap.justifications(fact)
    }
  }
}

test "notices and withdrawals can come in any order, even if some are refused" (seed: u64) {
  var rng = random.new(seed), pair = Pair {}
  for _ in 0..60 { pair.add_at_random(edit rng) }
  evidence = copy pair.model.standing_evidence
  var notices = List.filled_by(8, _ => pair.pick_notice(edit rng))
  for _ in 0..3 {
    notices.push([:withdraw(evidence[rng.below(evidence.size)])])
  }

  // The first two are refused, even if what they mistake for a claim is gone by then.
  for edit notice in notices[..2] { notice.push(:retire(evidence[rng.below(evidence.size)])) }
  for notice in notices[2..] { pair.model.apply(notice) }

  for _ in 0..5 {
    rng.shuffle(edit notices)
    var heap = copy pair.heap
    for notice in notices {
      if notice is [:withdraw(number)] {
        _ = heap.withdraw([pair.facts[number]])
      } else {
        _ = heap.apply(pair.entries(notice)) catch :not_a_claim(_) {}
      }
    }

    expect pair.numbers(heap.facts()).sorted() == pair.model.survivors()
  }
}

// Lists every choice of one or two premises among the first few facts.
fn small_justifications(fact_count: Int) -> List<List<Int>> {
  var choices = List<List<Int>>()
  for high in 0..fact_count {
    choices.push([high])
    for low in 0..high { choices.push([low, high]) }
  }

  choices
}

fn each_small_world() -> Pair {
  var pair = Pair {}
  pair.add_evidence()
  pair.add_evidence()
  pair.add_claim(each(small_justifications(2)))
  pair.add_claim(each(small_justifications(3)))
  pair.justify(2, each(small_justifications(4)))
  pair.justify(3, each(small_justifications(4)))
  pair
}

test "every world of two reports and two twice-justified claims agrees with the model" {
  var pair = each_small_world()
  first = each(0, 1)
  pair.withdraw([first])
  pair.withdraw([1 - first])
}

test "so does a strike in each of those worlds, with or without a withdrawal" {
  var pair = each_small_world()
  strike: Change = :strike(pair.model.rules[each(0..4)])
  pair.apply(if each(false, true) { [strike, :withdraw(0)] } else { [strike] })
}

test "so do choices of both spares in each of those worlds, and the withdrawals after them" {
  var pair = each_small_world()
  for at in each([2, 3], [3, 2]) { pair.choose(copy pair.model.rules[at]) }
  pair.withdraw([0])
  pair.withdraw([1])
}
