// Checks and times the package on heaps of a million claims, in the shapes that are hardest for it.
// A call that looked beyond its neighborhood would take hours over these, and not a second.
import random
import support { Entry, Fact, FactHeap }

const claim_count = 1_000_000
const time_limit = 60s

data Wrong { what: Text }

fn ensure(holds: Bool, what: Str) {
  if not holds { fail Wrong { what } }
}

fn timed<E>(title: Str, limit: Duration = time_limit, work: fn() fails E) {
  start = Clock.monotonic()
  work()
  taken = Clock.monotonic() - start
  Console.print("{taken.ms().with_commas().pad_start(6)} ms  {title}")
  ensure(taken < limit, "too slow: {title}")
}

// Returns the base, and then new claims that each rest on the fact before.
fn add_chain(edit heap: FactHeap<Int>, base: Fact, length: Size = claim_count) -> List<Fact> {
  var chain: List<Fact> = [base]
  for number in 0..length { chain.push(heap.add_claim(number, [chain[number]])) }
  chain
}

fn add_claim_on_report(edit heap: FactHeap<Int>) -> Fact {
  heap.add_claim(0, [heap.add_evidence(0)])
}

// Gives a claim another justification, and returns the choice of that.
fn add_spare(edit heap: FactHeap<Int>, conclusion: Fact, premises: [Fact]) -> Choice {
  heap.justify(conclusion, premises)
  Choice { conclusion, premises }
}

// The same fact may be picked more than once.
fn pick(edit rng: random.Rng, count: Size, facts: [Fact]) -> List<Fact> {
  List.filled_by(count, _ => facts[rng.below(facts.size)])
}

// Replaces the report that a claim rests on a million times, and returns the last one.
fn replace_reports(
  edit heap: FactHeap<Int>,
  conclusion: Fact,
  first: Fact,
  chooses_each: Bool = false,
) -> Fact {
  var report = first
  for _ in 0..claim_count {
    if chooses_each { heap.choose(conclusion, [report]) }
    outdated = replace(edit report, heap.add_evidence(0))
    heap.justify(conclusion, [report])
    ensure(heap.withdraw([outdated]).size == 1, "only the outdated report goes")
  }

  report
}

fn long_circle() {
  var heap = FactHeap<Int>.new()
  var report = heap.add_evidence(0)
  var chain = List<Fact>()
  timed("add a chain of claims", () => { chain = add_chain(edit heap, report) })
  (base, top) = (chain[1], chain[claim_count])
  heap.justify(base, [top])

  timed("list the tree of its last claim", () => {
    ensure(heap.supporting_tree(top)?.size == claim_count + 1, "the tree has the whole chain")
  })

  timed("replace the report beneath it a million times", () => {
    report = replace_reports(edit heap, base, report)
  })

  second_report = heap.add_evidence(0)
  heap.justify(top, [second_report])
  timed("rescue it as a circle, from its far end", () => {
    ensure(heap.withdraw([report]).size == 1, "the circle is rescued")
  })

  timed("reclaim the circle", () => {
    ensure(heap.withdraw([second_report]).size == claim_count + 1, "the circle falls")
  })
}

fn shared_standard() {
  var heap = FactHeap<Int>.new()
  standard = heap.add_evidence(0)
  reports = List.filled_by(claim_count, number => heap.add_evidence(number))
  for report in reports { _ = heap.add_claim(0, [standard, report]) }

  timed("withdraw each claim's own report in turn, when all share a standard", () => {
    for report in reports { ensure(heap.withdraw([report]).size == 2, "one claim falls") }
  })
}

// Each claim's spare justification is newer than the claim, so it takes a rescue to get there.
fn small_neighborhoods() {
  var heap = FactHeap<Int>.new()
  reports = List.filled_by(claim_count / 2, number => heap.add_evidence(number))
  claims = reports.map(report => heap.add_claim(0, [report]))
  standard = heap.add_evidence(0)
  for conclusion in claims { heap.justify(conclusion, [heap.add_claim(0, [standard])]) }

  timed("rescue half a million claims in turn", () => {
    for report in reports {
      ensure(heap.withdraw([report]).size == 1, "the claim is rescued")
    }
  })

  timed("list the tree and the justifications of each", () => {
    for conclusion in claims {
      ensure(heap.supporting_tree(conclusion)?.size == 3, "the tree has the spare claim")
      ensure(heap.justifications(conclusion)?.size == 1, "only the spare justification is left")
    }
  })
}

fn many_alternatives() {
  var heap = FactHeap<Int>.new()
  reports = List.filled_by(claim_count, number => heap.add_evidence(number))
  claims = reports.map(report => heap.add_claim(0, [report]))
  any_one = heap.add_claim(0, [claims[0]])
  for premise in reverse claims[1..] { heap.justify(any_one, [premise]) }
  all_of_them = heap.add_claim(0, claims)
  heap.justify(all_of_them, [any_one])

  timed("withdraw all but one of a claim's million justifications in turn", () => {
    for report in reports[..claim_count - 1] { _ = heap.withdraw([report]) }
    ensure(heap.size() == 4 and heap.has(all_of_them), "one justification is enough")
  })
}

// In one of the two orders, each justification that the claim moves to is the next to be doubted.
fn alternatives_at_once() {
  var heap = FactHeap<Int>.new()
  reports = List.filled_by(claim_count, number => heap.add_evidence(number))
  any_one = heap.add_claim(0, [reports[0]])
  for report in reverse reports[1..] { heap.justify(any_one, [report]) }

  var other = copy heap
  timed("withdraw all of a claim's million justifications at once, in both orders", () => {
    ensure(heap.withdraw(reports).size == claim_count + 1, "the claim falls")
    ensure(other.withdraw(reports.reversed()).size == claim_count + 1, "the claim falls")
  })
}

// A rescue that went through a justification again for each premise that it rescued would never
// finish this.
fn wide_justifications() {
  var heap = FactHeap<Int>.new()
  report = heap.add_evidence(0)
  base = heap.add_claim(0, [report])
  parts = List.filled_by(claim_count, number => heap.add_claim(number, [base]))
  _ = heap.add_claim(0, parts)
  _ = heap.add_claim(0, parts.reversed())
  spare = heap.add_evidence(0)
  heap.justify(base, [heap.add_claim(0, [spare])])

  timed("rescue two claims of a million premises, and then reclaim them", () => {
    ensure(heap.withdraw([report]).size == 1, "every claim is rescued")
    ensure(heap.withdraw([spare]).size == claim_count + 5, "every claim falls")
  })
}

// Each claim has two justifications of two premises, and the second may lead into a circle. Most
// premises are in the claim's own dossier of a hundred, and a few are reports from anywhere.
fn add_dossiers(edit heap: FactHeap<Int>, edit rng: random.Rng, reports: [Fact]) {
  for own_reports in reports.chunks(20) {
    var dossier = copy own_reports
    dossier.push(reports[rng.below(reports.size)])
    first_claim = dossier.size
    for _ in 0..100 { dossier.push(heap.add_claim(0, pick(edit rng, 2, dossier))) }
    for conclusion in dossier[first_claim..] {
      heap.justify(conclusion, pick(edit rng, 2, dossier))
    }
  }
}

fn dossiers() {
  var heap = FactHeap<Int>.new(), rng = random.new(1)
  var reports = List.filled_by(claim_count / 5, number => heap.add_evidence(number))
  timed("add claims in tangled dossiers", () => add_dossiers(edit heap, edit rng, reports))

  rng.shuffle(edit reports)
  doomed = reports[..reports.size / 2]
  var at_once = copy heap
  timed("withdraw 100,000 of their reports at once", () => { _ = at_once.withdraw(doomed) })
  timed("withdraw the same reports in turn", () => {
    for report in doomed { _ = heap.withdraw([report]) }
  })

  ensure(heap.facts() == at_once.facts(), "both ways leave the same survivors")
  _ = heap.withdraw(reports[doomed.size..])
  ensure(heap.size() == 0, "nothing outlives all of the evidence")
}

// The large preview comes first, so that small ones would pay for any table that it left behind.
fn small_notices() {
  var heap = FactHeap<Int>.new()
  reports = List.filled_by(claim_count, number => heap.add_evidence(number))
  claims = reports.map(report => heap.add_claim(0, [report]))
  timed("preview retiring a million claims at once", () => {
    impact = heap.preview(claims.map(fact => Entry.retire(fact)))
    ensure(impact.removed == claims, "each claim would fall")
  })

  timed("preview withdrawing 100,000 reports in turn", limit: 10s, work: () => {
    for report in reports[..100_000] {
      ensure(heap.preview([:withdraw(report)]).removed.size == 2, "one claim would fall")
    }
  })

  standard = heap.add_evidence(0)
  for conclusion in claims { heap.justify(conclusion, [standard]) }
  timed("strike from each claim in turn a standard that they all share", () => {
    for conclusion in claims {
      ensure(heap.apply([:strike(conclusion, [standard])]).impact.claims.size == 1, "one loses it")
    }
  })
}

fn struck_chain() {
  var heap = FactHeap<Int>.new()
  report = heap.add_evidence(0)
  base = add_chain(edit heap, report)[1]

  timed("preview and then apply a strike beneath a chain", () => {
    impact = heap.preview([:strike(base, [report])])
    ensure(impact.removed.size == claim_count and impact.claims.size == claim_count, "all fall")
    ensure(heap.apply([:strike(base, [report])]).impact == impact, "the preview was exact")
    ensure(heap.facts() == [report], "only the report is left")
  })
}

// A notice that went through the claim's justifications again for each entry, each move or each
// removed premise would never finish these.
fn notices_about_one_claim() {
  var heap = FactHeap<Int>.new()
  reports = List.filled_by(claim_count, number => heap.add_evidence(number))
  any_one = heap.add_claim(0, [reports[0]])
  for report in reverse reports[1..] { heap.justify(any_one, [report]) }
  _ = heap.add_claim(0, reports)

  timed("preview striking a claim's million justifications at once", () => {
    impact = heap.preview(reports.map(report => Entry.strike(any_one, [report])))
    ensure(impact.removed == [any_one] and impact.claims[0].lost.size == claim_count, "it falls")
  })

  timed("preview withdrawing all of their reports at once", () => {
    impact = heap.preview(reports.map(report => Entry.withdraw(report)))
    ensure(impact.removed.size == claim_count + 2, "both claims would fall")
  })

  timed("withdraw all but one of those reports, by a notice each", () => {
    for report in reports[1..] { _ = heap.apply([:withdraw(report)]) }
    ensure(heap.facts() == [reports[0], any_one], "one justification is enough")
  })
}

fn small_choices() {
  var heap = FactHeap<Int>.new()
  claims = List.filled_by(claim_count, number => heap.add_claim(0, [heap.add_evidence(number)]))
  choosers = claims[..100_000]
  choices = choosers.map(fact => add_spare(edit heap, fact, [add_claim_on_report(edit heap)]))

  timed("choose a newer claim for each of 100,000 in turn", limit: 10s, work: () => {
    for choice in choices { heap.choose(choice.conclusion, choice.premises) }
  })

  ensure(choosers.all(fact => heap.supporting_tree(fact)?.size == 3), "each tree has its spare")
}

fn chosen_chain() {
  var heap = FactHeap<Int>.new()
  own_report = heap.add_evidence(0)
  conclusion = heap.add_claim(0, [own_report])
  report = heap.add_evidence(0)
  chain = add_chain(edit heap, report)
  (base, top) = (chain[1], chain[claim_count])
  heap.justify(conclusion, [top])

  timed("choose the last claim of a newer chain", limit: 10s, work: () => {
    heap.choose(conclusion, [top])
  })

  ensure(heap.supporting_tree(conclusion)?.size == claim_count + 2, "the tree has the whole chain")
  circle = add_spare(edit heap, base, [top])
  timed("refuse the choice that would close the chain into a circle", () => {
    refuse_circle(edit heap, circle)
  })

  ensure(heap.withdraw([report]).size == claim_count + 1, "the chain falls")
  ensure(heap.justifications(conclusion) == [[own_report]], "the claim stands on its own report")
}

// In each of these, a choice that only searched one way would go through the whole chain.
fn choices_beside_a_chain() {
  var heap = FactHeap<Int>.new()
  chain = add_chain(edit heap, heap.add_evidence(0))
  (base, top) = (chain[1], chain[claim_count])

  timed("choose a new claim for the base of a chain, 100,000 times", () => {
    for _ in 0..100_000 {
      heap.choose(base, add_spare(edit heap, base, [add_claim_on_report(edit heap)]).premises)
    }
  })

  timed("choose a new claim that rests on the chain, for each of 100,000 others", () => {
    for number in 0..100_000 {
      conclusion = heap.add_claim(0, [heap.add_evidence(number)])
      spare = heap.add_claim(0, [top])
      heap.justify(conclusion, [spare])
      heap.choose(conclusion, [spare])
    }
  })

  // The claim that's chosen here is lowered, and still has to rank above new evidence.
  report = heap.add_evidence(0)
  lowered = heap.add_claim(0, [report])
  heap.justify(base, [lowered])
  heap.choose(base, [lowered])
  timed("replace the report beneath the chain's chosen claim a million times", () => {
    _ = replace_reports(edit heap, lowered, report)
  })
}

fn choices_within_a_chain() {
  var heap = FactHeap<Int>.new()
  chain = add_chain(edit heap, heap.add_evidence(0))

  timed("choose a new claim beside the old premise, for 100,000 of a chain's claims", () => {
    for at in reverse 1..claim_count by 10 {
      premises = [chain[at - 1], add_claim_on_report(edit heap)]
      heap.justify(chain[at], premises)
      heap.choose(chain[at], premises)
    }
  })

  middle = claim_count / 2
  between = heap.add_claim(0, [chain[middle]])
  heap.justify(chain[middle + 1], [between])
  timed("choose a new claim that comes between the halves of the chain", () => {
    heap.choose(chain[middle + 1], [between])
  })

  ensure(heap.withdraw([chain[0]]).size == claim_count + 2, "the whole chain falls")
}

data Choice { conclusion: Fact, premises: List<Fact> }

// What should become of each choice in a batch, and how long the batch may take.
table Outcome | limit: Duration {
  made        | 10s
  refused     | 1s
}

// Gives up once the time is over, since choices that are too slow take many minutes in all.
fn timed_choices(
  title: Str,
  edit heap: FactHeap<Int>,
  choices: [Choice],
  outcome: Outcome = :made,
) {
  deadline = Clock.monotonic() + outcome.limit
  timed(title, () => {
    for at, choice in choices {
      ensure(Clock.monotonic() < deadline, "only {at} were {outcome.name} in time: {title}")
      match outcome {
        :made => heap.choose(choice.conclusion, choice.premises)
        :refused => refuse_circle(edit heap, choice)
      }
    }
  })
}

// Adds a million claims, in layers as wide as the base. Each has two justifications from the layer
// below. Returns the choice of each one's second, from the bottom up.
fn add_layers(edit heap: FactHeap<Int>, edit rng: random.Rng, base: [Fact]) -> List<Choice> {
  var below = copy base, seconds = List<Choice>()
  while seconds.size < claim_count {
    var layer = List<Fact>()
    for _ in base {
      conclusion = heap.add_claim(0, pick(edit rng, 3, below))
      premises = pick(edit rng, 3, below)
      heap.justify(conclusion, premises)
      seconds.push(Choice { conclusion, premises })
      layer.push(conclusion)
    }

    below = layer
  }

  seconds
}

fn pick_100_000(edit rng: random.Rng, take choices: List<Choice>) -> List<Choice> {
  rng.shuffle(edit choices)
  choices.truncate(100_000)
  choices
}

// Twenty layers that all rest on one report, through a standard, and some choices to make there.
data Layers { heap: FactHeap<Int>, report: Fact, standard: Fact, choices: List<Choice> }

fn Layers.new() -> Layers {
  var heap = FactHeap<Int>.new(), rng = random.new(1)
  report = heap.add_evidence(0)
  standard = heap.add_claim(0, [report])
  base = List.filled_by(50_000, number => heap.add_claim(number, [standard]))
  seconds = add_layers(edit heap, edit rng, base)
  Layers { heap, report, standard, choices: pick_100_000(edit rng, seconds) }
}

fn Layers.replace_report(edit self) {
  @heap.justify(@standard, [add_claim_on_report(edit @heap)])
  timed("replace the report beneath 20 layers with a new claim", limit: 10s, work: () => {
    ensure(@heap.withdraw([@report]).size == 1, "only the old report goes")
  })
}

fn choices_before_a_replacement() {
  var layers = Layers.new()
  timed_choices("make 100,000 choices in 20 layers", edit layers.heap, layers.choices)
  layers.replace_report()
  ended = layers.choices.count(choice => {
    layers.heap.justifications(choice.conclusion)?.first() != choice.premises
  })

  ensure(ended == 0, "the replacement ended {ended} choices")
}

fn choices_after_a_replacement() {
  var layers = Layers.new()
  layers.replace_report()
  timed_choices("then make 100,000 choices in those layers", edit layers.heap, layers.choices)
}

fn shown_premises(heap: FactHeap<Int>, conclusion: Fact) -> List<Fact> {
  heap.justifications(conclusion)?.first() else panic("a claim that stands has a justification")
}

fn choices_after_a_choice() {
  var heap = FactHeap<Int>.new(), rng = random.new(1)
  reports = List.filled_by(20_000, number => heap.add_evidence(number))
  seconds = add_layers(edit heap, edit rng, reports)
  middle = seconds[claim_count / 2].conclusion
  step = heap.add_claim(0, shown_premises(heap, middle))
  heap.justify(middle, [step])
  heap.choose(middle, [step])
  choices = pick_100_000(edit rng, seconds)
  timed_choices("make 100,000 choices in 50 layers, after one of a new claim", edit heap, choices)
}

fn new_tests_in_a_chain() {
  var heap = FactHeap<Int>.new(), choices = List<Choice>()
  chain = add_chain(edit heap, heap.add_evidence(0))
  for at in 2..claim_count by 100 {
    premises = [chain[at - 1], heap.add_evidence(0)]
    choices.push(add_spare(edit heap, chain[at], [heap.add_claim(0, premises)]))
  }

  timed_choices("choose a new test for 10,000 of a chain's claims", edit heap, choices)
  ensure(heap.supporting_tree(chain[claim_count])?.size == 1_020_001, "the tree has each test")
}

fn new_tests_in_layers() {
  var heap = FactHeap<Int>.new(), rng = random.new(1), claims = List<Fact>()
  var below = List.filled_by(50_000, number => heap.add_evidence(number))
  for _ in 0..20 {
    below = below.map(_ => heap.add_claim(0, pick(edit rng, 3, below)))
    claims.extend(below)
  }

  rng.shuffle(edit claims)
  choices = claims[..100_000].map(conclusion => {
    var premises = shown_premises(heap, conclusion)
    premises.push(heap.add_evidence(0))
    add_spare(edit heap, conclusion, [heap.add_claim(0, premises)])
  })

  timed_choices("choose a new test for 100,000 claims in 20 layers", edit heap, choices)
}

fn refuse_circle(edit heap: FactHeap<Int>, choice: Choice) {
  heap.choose(choice.conclusion, choice.premises) catch :circular(_) { return }
  ensure(false, "the circle is refused")
}

fn smallest_circles() {
  var heap = FactHeap<Int>.new(), circles = List<Choice>()
  chain = add_chain(edit heap, heap.add_evidence(0))
  for at in 2..claim_count by 100 {
    for premise in [chain[at + 1], chain[at]] {
      circles.push(add_spare(edit heap, chain[at], [premise]))
    }
  }

  timed_choices("refuse 20,000 of the smallest circles in a chain", edit heap, circles, :refused)
  longest = add_spare(edit heap, chain[1], [chain[claim_count]])
  timed("then refuse the longest", limit: 10s, work: () => refuse_circle(edit heap, longest))
  ensure(heap.supporting_tree(chain[claim_count])?.size == claim_count + 1, "the chain is whole")
}

// Adds up to three claims in a row, each on the one before and perhaps a new report.
fn add_few(edit heap: FactHeap<Int>, edit rng: random.Rng, base: Fact) -> Fact {
  var top = base
  for _ in 0..rng.below(4) {
    top = heap.add_claim(0, [top, if rng.chance(0.5) { heap.add_evidence(0) } else { base }])
  }

  top
}

// Each choice or circle here is about a few neighbors in a chain, whatever has been done to that.
fn small_choices_at_random() {
  var heap = FactHeap<Int>.new(), rng = random.new(1)
  chain = add_chain(edit heap, heap.add_evidence(0))
  var report = chain[0]
  for _ in 0..3 {
    var choices = List<Choice>(), circles = List<Choice>()
    for _ in 0..10_000 {
      at = 10 + rng.below(claim_count - 20)
      below = add_few(edit heap, edit rng, chain[at - 1 - rng.below(5)])
      choices.push(add_spare(edit heap, chain[at], [chain[at - 1], below]))
      above = add_few(edit heap, edit rng, chain[at + rng.below(5)])
      circles.push(add_spare(edit heap, chain[at], [above]))
    }

    timed_choices("make 10,000 small choices in a chain, at random", edit heap, choices)
    timed_choices("refuse 10,000 short circles there", edit heap, circles, :refused)

    outdated = replace(edit report, heap.add_evidence(0))
    heap.justify(chain[1], [heap.add_claim(0, [report])])
    timed("replace the report beneath it with a new claim", () => { _ = heap.withdraw([outdated]) })
  }
}

// Each new claim goes just above or just below the last, so any room between ranks is soon used up.
fn crowded_choices() {
  for chance_above in [0.0, 0.5, 1.0] {
    var heap = FactHeap<Int>.new(), rng = random.new(1)
    chain = add_chain(edit heap, heap.add_evidence(0))
    var lower = chain[claim_count / 2], upper = chain[claim_count / 2 + 1]
    timed("add and choose 100,000 claims at one place in a chain", limit: 10s, work: () => {
      for _ in 0..100_000 {
        step = heap.add_claim(0, [lower])
        heap.justify(upper, [step])
        heap.choose(upper, [step])
        if rng.chance(chance_above) { lower = step } else { upper = step }
      }
    })
  }
}

// The claim has a long chain above it, and the premise has another beneath it. Both were added
// between the two, but neither has any bearing on the choice.
fn choices_between_chains() {
  var heap = FactHeap<Int>.new()
  report = heap.add_evidence(0)
  claims = List.filled_by(10_000, number => heap.add_claim(number, [report]))
  length = claim_count - 1
  earlier_top = add_chain(edit heap, report, length)[length]
  _ = add_chain(edit heap, heap.add_claim(0, claims), length)
  middles = claims.map(fact => heap.add_claim(0, [heap.add_claim(0, [fact])]))
  later_top = add_chain(edit heap, report, length)[length]

  var circles = List<Choice>(), choices = List<Choice>()
  for at, conclusion in reverse claims {
    circles.push(add_spare(edit heap, conclusion, [heap.add_claim(0, [later_top, middles[at]])]))
    choices.push(add_spare(edit heap, conclusion, [heap.add_claim(0, [earlier_top])]))
  }

  timed_choices("refuse 10,000 short circles between two chains", edit heap, circles, :refused)
  timed_choices("make 10,000 choices between two chains", edit heap, choices)
}

// Every claim could leave its choice for the analysis, but only the lowest has to.
fn circle_beneath_choices() {
  var heap = FactHeap<Int>.new()
  chain = add_chain(edit heap, heap.add_evidence(0))
  analysis = heap.add_evidence(0)
  for at in 2..=claim_count {
    heap.choose(chain[at], [chain[at - 1]])
    heap.justify(chain[at], [analysis])
  }

  heap.justify(chain[1], [chain[2]])
  all_of_them = heap.add_claim(0, chain[1..])
  timed("withdraw a report that leaves a circle beneath a million choices", () => {
    ensure(heap.withdraw([chain[0]]).size == 1 and heap.has(all_of_them), "no claim falls")
  })

  ensure(heap.supporting_tree(chain[claim_count])?.size == claim_count, "only one choice ends")
}

// A choice is known to be lost as soon as its own report is withdrawn.
fn chosen_reports() {
  var heap = FactHeap<Int>.new()
  chain = add_chain(edit heap, heap.add_evidence(0))
  timed("replace a chosen report beneath a chain a million times", () => {
    _ = replace_reports(edit heap, chain[1], chain[0], chooses_each: true)
  })
}

// Each of these goes through the whole chain, as README.md says.
fn replacements_by_claims() {
  var heap = FactHeap<Int>.new()
  chain = add_chain(edit heap, heap.add_evidence(0))
  var report = chain[0]
  timed("replace the report beneath a chain with a new claim, ten times", () => {
    for _ in 0..10 {
      outdated = replace(edit report, heap.add_evidence(0))
      heap.justify(chain[1], [heap.add_claim(0, [report])])
      ensure(heap.withdraw([outdated]).size <= 2, "the chain stands")
    }
  })

  timed("choose a new claim for its base and then fell that, ten times", () => {
    for number in 0..10 {
      brief = heap.add_evidence(number)
      heap.choose(chain[1], add_spare(edit heap, chain[1], [heap.add_claim(0, [brief])]).premises)
      ensure(heap.withdraw([brief]).size == 2, "only the new claim falls")
    }
  })
}

// Both of these are slow, as README.md says, but only take time in proportion to what they join.
fn large_choices() {
  var heap = FactHeap<Int>.new()
  named = add_claim_on_report(edit heap)
  upper = add_chain(edit heap, heap.add_evidence(0))
  lower = add_chain(edit heap, heap.add_evidence(0))
  for conclusion in upper[1..] { heap.justify(conclusion, [named]) }

  var other = copy heap
  join = add_spare(edit heap, upper[1], [lower[claim_count]])
  timed_choices("choose a newer chain for the base of another", edit heap, [join])
  spared = add_spare(edit other, named, [lower[claim_count]])
  timed_choices("choose it for a claim that a million spares name", edit other, [spared])
}

fn main() {
  long_circle()
  shared_standard()
  small_neighborhoods()
  many_alternatives()
  alternatives_at_once()
  wide_justifications()
  dossiers()
  small_notices()
  struck_chain()
  notices_about_one_claim()
  small_choices()
  chosen_chain()
  choices_beside_a_chain()
  choices_within_a_chain()
  choices_before_a_replacement()
  choices_after_a_replacement()
  choices_after_a_choice()
  new_tests_in_a_chain()
  new_tests_in_layers()
  smallest_circles()
  small_choices_at_random()
  crowded_choices()
  choices_between_chains()
  circle_beneath_choices()
  chosen_reports()
  replacements_by_claims()
  large_choices()
}
