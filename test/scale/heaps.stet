// Builds the heaps that the scenarios use, and makes the changes that several of them share.
part of scale

data Choice { conclusion: Fact, premises: List<Fact> }

// The same fact may be picked more than once.
fn pick(edit rng: random.Rng, count: Size, facts: [Fact]) -> List<Fact> {
  List.filled_by(count, _ => facts[rng.below(facts.size)])
}

fn pick_100_000(edit rng: random.Rng, take choices: List<Choice>) -> List<Choice> {
  rng.shuffle(edit choices)
  choices.truncate(100_000)
  choices
}

fn add_claim_on_report(edit heap: FactHeap<Int>) -> Fact {
  heap.add_claim(0, [heap.add_evidence(0)])
}

// Gives a claim another justification, and returns the choice of that.
fn add_spare(edit heap: FactHeap<Int>, conclusion: Fact, premises: [Fact]) -> Choice {
  heap.justify(conclusion, premises)
  Choice { conclusion, premises }
}

fn shown_premises(heap: FactHeap<Int>, conclusion: Fact) -> List<Fact> {
  heap.justifications(conclusion)?.first() else panic("a claim that stands has a justification")
}

// Returns the base, and then new claims that each rest on the fact before.
fn add_chain(edit heap: FactHeap<Int>, base: Fact, length: Size = claim_count) -> List<Fact> {
  var chain: List<Fact> = [base]
  for number in 0..length { chain.push(heap.add_claim(number, [chain[number]])) }
  chain
}

// Adds up to three claims in a row, each on the one before and perhaps a new report.
fn add_few(edit heap: FactHeap<Int>, edit rng: random.Rng, base: Fact) -> Fact {
  var top = base
  for _ in 0..rng.below(4) {
    top = heap.add_claim(0, [top, if rng.chance(0.5) { heap.add_evidence(0) } else { base }])
  }

  top
}

// Replaces the report that a claim rests on a million times, and returns the last one.
fn replace_reports(
  edit heap: FactHeap<Int>,
  conclusion: Fact,
  first: Fact,
  chooses_each: Bool = false,
) -> Fact {
  var report = first
  for _ in 0..claim_count {
    if chooses_each { heap.choose(conclusion, [report]) }
    outdated = replace(edit report, heap.add_evidence(0))
    heap.justify(conclusion, [report])
    ensure(heap.withdraw([outdated]).size == 1, "only the outdated report goes")
  }

  report
}

// Each claim has two justifications of two premises, and the second may lead into a circle. Most
// premises are in the claim's own dossier of a hundred, and a few are reports from anywhere.
fn add_dossiers(edit heap: FactHeap<Int>, edit rng: random.Rng, reports: [Fact]) {
  for own_reports in reports.chunks(20) {
    var dossier = copy own_reports
    dossier.push(reports[rng.below(reports.size)])
    first_claim = dossier.size
    for _ in 0..100 { dossier.push(heap.add_claim(0, pick(edit rng, 2, dossier))) }
    for conclusion in dossier[first_claim..] {
      heap.justify(conclusion, pick(edit rng, 2, dossier))
    }
  }
}

// Adds a million claims, in layers as wide as the base. Each has two justifications from the layer
// below. Returns the choice of each one's second, from the bottom up.
fn add_layers(edit heap: FactHeap<Int>, edit rng: random.Rng, base: [Fact]) -> List<Choice> {
  var below = copy base, seconds = List<Choice>()
  while seconds.size < claim_count {
    var layer = List<Fact>()
    for _ in base {
      conclusion = heap.add_claim(0, pick(edit rng, 3, below))
      premises = pick(edit rng, 3, below)
      heap.justify(conclusion, premises)
      seconds.push(Choice { conclusion, premises })
      layer.push(conclusion)
    }

    below = layer
  }

  seconds
}

// Twenty layers that all rest on one report, through a standard, and some choices to make there.
data Layers { heap: FactHeap<Int>, report: Fact, standard: Fact, choices: List<Choice> }

fn Layers.new() -> Layers {
  var heap = FactHeap<Int>.new(), rng = random.new(1)
  report = heap.add_evidence(0)
  standard = heap.add_claim(0, [report])
  base = List.filled_by(50_000, number => heap.add_claim(number, [standard]))
  seconds = add_layers(edit heap, edit rng, base)
  Layers { heap, report, standard, choices: pick_100_000(edit rng, seconds) }
}

fn Layers.replace_report(edit self) {
  @heap.justify(@standard, [add_claim_on_report(edit @heap)])
  timed("replace the report beneath 20 layers with a new claim", limit: 10s, work: () => {
    ensure(@heap.withdraw([@report]).size == 1, "only the old report goes")
  })
}
