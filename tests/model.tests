// Compares the package with a plain model, which is written from SPEC.md and shares no code with
// it.
import random
import support { Fact, FactHeap, TreeRow }

// Facts are numbered in the order that they're added.
data Rule { conclusion: Int, premises: List<Int> }

// The model never forgets a justification, and works everything out afresh each time.
data Model { standing_evidence: List<Int> = [], rules: List<Rule> = [] }

fn Model.survivors(self) -> List<Int> {
  var built = Set.of(@standing_evidence)
  loop {
    size_before = built.size
    for rule in @rules {
      if rule.premises.all(premise => built.has(premise)) { built.add(rule.conclusion) }
    }

    if built.size == size_before { return built.keys().sorted() }
  }
}

// Makes each change to both a heap and the model. A fact's value in the heap is its number.
type Pair { heap: FactHeap<Int> = FactHeap.new(), model: Model = Model {}, facts: List<Fact> = [] }

fn Pair.handles(self, numbers: [Int]) -> List<Fact> { numbers.map(number => @facts[number]) }

fn Pair.numbers(self, facts: [Fact]) -> List<Int> {
  facts.map(fact => @heap.get(fact) else panic("the heap named a fact that it doesn't hold"))
}

fn Pair.add_evidence(edit self) {
  @model.standing_evidence.push(@facts.size)
  @facts.push(@heap.add_evidence(@facts.size))
}

fn Pair.add_claim(edit self, premises: [Int]) {
  @model.rules.push(Rule { conclusion: @facts.size, premises })
  @facts.push(@heap.add_claim(@facts.size, @handles(premises)))
}

fn Pair.justify(edit self, conclusion: Int, premises: [Int]) {
  @model.rules.push(Rule { conclusion, premises })
  @heap.justify(@facts[conclusion], @handles(premises))
}

fn Pair.withdraw(edit self, evidence: [Int]) {
  before = @model.survivors()
  @model.standing_evidence.retain(number => not evidence.has(number))
  after = @model.survivors()

  fallen = @heap.withdraw(@handles(evidence))
  expect fallen.map(one => one.value).sorted() == before.filter(number => not after.has(number))
  expect fallen.all(one => one.fact == @facts[one.value])

  named = Set.of(evidence).keys()
  expect fallen[..named.size].map(one => one.value) == named
  @expect_agreement()
}

fn Pair.expect_agreement(self) {
  survivors = @model.survivors()
  expect @numbers(@heap.facts()).sorted() == survivors and @heap.size() == survivors.size

  for number, fact in @facts {
    expect @heap.has(fact) == survivors.has(number)
    expect @heap.is_evidence(fact) == @model.standing_evidence.has(number)
    expect (@heap.supporting_tree(fact) is not none) == survivors.has(number)
    kept = @heap.justifications(fact) else continue
    complete = @model.rules.filter(rule => {
      rule.conclusion == number and rule.premises.all(premise => survivors.has(premise))
    })

    expect kept.map(facts => @numbers(facts)).sorted() == complete.map(r => r.premises).sorted()
    @expect_sound_tree(fact)
  }
}

fn Pair.expect_sound_tree(self, fact: Fact) {
  rows = @heap.supporting_tree(fact) else []
  var built = Set<Int>()
  expect rows[0].fact == fact and rows[0].depth == 0
  expect @check_subtree(rows, 0, edit built) == rows.size

  // The tree uses the justification that's listed first.
  listed = @heap.justifications(fact) else []
  expect rows.filter(row => row.depth == 1).map(row => row.fact) == (listed.first() else [])
}

// Builds up the fact in one row by the model's rules, and returns where its subtree ends. A claim
// only counts as built after its premises are, so a circle can't pass.
fn Pair.check_subtree(self, rows: [TreeRow], at: Int, edit built: Set<Int>) -> Int {
  number = @numbers([rows[at].fact])[0]
  var end = at + 1
  match rows[at].basis {
    :evidence => { expect @model.standing_evidence.has(number) }
    :shown_above => { expect built.has(number) }
    :premises => {
      var premises = List<Fact>()
      while end < rows.size and rows[end].depth == rows[at].depth + 1 {
        premises.push(rows[end].fact)
        end = @check_subtree(rows, end, edit built)
      }

      expect @model.rules.has(Rule { conclusion: number, premises: @numbers(premises) })
      expect not built.has(number)
      built.add(number)
    }
  }

  end
}

// Picks one to three facts, and perhaps the same one twice.
fn pick_few(edit rng: random.Rng, numbers: [Int]) -> List<Int> {
  List.filled_by(1 + rng.below(3), _ => numbers[rng.below(numbers.size)])
}

// Most additions are further justifications, which makes many circles and rescues.
fn Pair.add_at_random(edit self, edit rng: random.Rng) {
  survivors = @model.survivors()
  claims = survivors.filter(number => not @model.standing_evidence.has(number))
  roll = rng.below(10)
  if roll < 2 or survivors.is_empty() {
    @add_evidence()
  } else if roll >= 5 and rng.choice(claims) is some(conclusion) {
    @justify(conclusion, pick_few(edit rng, survivors))
  } else {
    @add_claim(pick_few(edit rng, survivors))
  }
}

test "the survivors are the model's, through additions and withdrawals" (seed: u64) {
  var rng = random.new(seed), pair = Pair {}
  for _ in 0..12 {
    for _ in 0..rng.below(30) { pair.add_at_random(edit rng) }
    if rng.chance(0.2) and not pair.model.standing_evidence.is_empty() {
      pair.withdraw(pick_few(edit rng, pair.model.standing_evidence))
    } else if rng.choice(pair.model.standing_evidence) is some(evidence) {
      pair.withdraw([evidence])
    }
  }

  pair.expect_agreement()
}

test "the order of withdrawals never changes the survivors" (seed: u64) {
  var rng = random.new(seed), pair = Pair {}
  for _ in 0..120 { pair.add_at_random(edit rng) }
  var doomed = pair.handles(pair.model.standing_evidence.filter(_ => rng.chance(0.3)))

  var at_once = copy pair.heap
  _ = at_once.withdraw(doomed)
  for _ in 0..5 {
    rng.shuffle(edit doomed)
    var in_turn = copy pair.heap
    for fact in doomed { _ = in_turn.withdraw([fact]) }
    expect Set.of(in_turn.facts()) == Set.of(at_once.facts())
  }
}

test "withdrawals that overlap, or that are refused, can come in any order too" (seed: u64) {
  var rng = random.new(seed), pair = Pair {}
  for _ in 0..60 { pair.add_at_random(edit rng) }
  evidence = copy pair.model.standing_evidence
  anything = pair.model.survivors()
  var batches = List.filled_by(6, _ => {
    pick_few(edit rng, if rng.chance(0.5) { evidence } else { anything })
  })

  // A call takes effect unless it names a claim, even one that has fallen by then.
  for batch in batches {
    if batch.all(number => evidence.has(number)) {
      pair.model.standing_evidence.retain(number => not batch.has(number))
    }
  }

  for _ in 0..5 {
    rng.shuffle(edit batches)
    var heap = copy pair.heap
    for batch in batches {
      _ = heap.withdraw(pair.handles(batch)) catch _ {}
    }

    expect pair.numbers(heap.facts()).sorted() == pair.model.survivors()
  }
}

// Lists every choice of one or two premises among the first few facts.
fn small_justifications(fact_count: Int) -> List<List<Int>> {
  var choices = List<List<Int>>()
  for high in 0..fact_count {
    choices.push([high])
    for low in 0..high { choices.push([low, high]) }
  }

  choices
}

test "every world of two reports and two twice-justified claims agrees with the model" {
  var pair = Pair {}
  pair.add_evidence()
  pair.add_evidence()
  pair.add_claim(each(small_justifications(2)))
  pair.add_claim(each(small_justifications(3)))
  pair.justify(2, each(small_justifications(4)))
  pair.justify(3, each(small_justifications(4)))

  first = each(0, 1)
  pair.withdraw([first])
  pair.withdraw([1 - first])
}
