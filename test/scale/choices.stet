// Choices and refusals that have to be quick, however large the heap around them is.
part of scale

fn check_choices() {
  small_choices()
  choices_beside_a_chain()
  choices_within_a_chain()
  new_tests_in_a_chain()
  crowded_choices()
  smallest_circles()
  choices_between_chains()
  new_tests_in_layers()
  choices_after_a_choice()
}

fn small_choices() {
  var heap = FactHeap<Int>.new()
  claims = List.filled_by(claim_count, number => heap.add_claim(0, [heap.add_evidence(number)]))
  choosers = claims[..100_000]
  choices = choosers.map(fact => add_spare(edit heap, fact, [add_claim_on_report(edit heap)]))

  timed("choose a newer claim for each of 100,000 in turn", limit: 10s, work: () => {
    for choice in choices { heap.choose(choice.conclusion, choice.premises) }
  })

  ensure(choosers.all(fact => heap.supporting_tree(fact)?.size == 3), "each tree has its spare")
}

// In each of these, a choice that only searched one way would go through the whole chain.
fn choices_beside_a_chain() {
  var heap = FactHeap<Int>.new()
  chain = add_chain(edit heap, heap.add_evidence(0))
  (base, top) = (chain[1], chain[claim_count])

  timed("choose a new claim for the base of a chain, 100,000 times", () => {
    for _ in 0..100_000 {
      heap.choose(base, add_spare(edit heap, base, [add_claim_on_report(edit heap)]).premises)
    }
  })

  timed("choose a new claim that rests on the chain, for each of 100,000 others", () => {
    for number in 0..100_000 {
      conclusion = heap.add_claim(0, [heap.add_evidence(number)])
      spare = heap.add_claim(0, [top])
      heap.justify(conclusion, [spare])
      heap.choose(conclusion, [spare])
    }
  })

  // The claim that's chosen here is lowered, and still has to rank above new evidence.
  report = heap.add_evidence(0)
  lowered = heap.add_claim(0, [report])
  heap.justify(base, [lowered])
  heap.choose(base, [lowered])
  timed("replace the report beneath the chain's chosen claim a million times", () => {
    _ = replace_reports(edit heap, lowered, report)
  })
}

fn choices_within_a_chain() {
  var heap = FactHeap<Int>.new()
  chain = add_chain(edit heap, heap.add_evidence(0))

  timed("choose a new claim beside the old premise, for 100,000 of a chain's claims", () => {
    for at in reverse 1..claim_count by 10 {
      premises = [chain[at - 1], add_claim_on_report(edit heap)]
      heap.justify(chain[at], premises)
      heap.choose(chain[at], premises)
    }
  })

  middle = claim_count / 2
  between = heap.add_claim(0, [chain[middle]])
  heap.justify(chain[middle + 1], [between])
  timed("choose a new claim that comes between the halves of the chain", () => {
    heap.choose(chain[middle + 1], [between])
  })

  ensure(heap.withdraw([chain[0]]).size == claim_count + 2, "the whole chain falls")
}

fn new_tests_in_a_chain() {
  var heap = FactHeap<Int>.new(), choices = List<Choice>()
  chain = add_chain(edit heap, heap.add_evidence(0))
  for at in 2..claim_count by 100 {
    premises = [chain[at - 1], heap.add_evidence(0)]
    choices.push(add_spare(edit heap, chain[at], [heap.add_claim(0, premises)]))
  }

  timed_choices("choose a new test for 10,000 of a chain's claims", edit heap, choices)
  ensure(heap.supporting_tree(chain[claim_count])?.size == 1_020_001, "the tree has each test")
}

// Each new claim goes just above or just below the last, so any room between ranks is soon used up.
fn crowded_choices() {
  for chance_above in [0.0, 0.5, 1.0] {
    var heap = FactHeap<Int>.new(), rng = random.new(1)
    chain = add_chain(edit heap, heap.add_evidence(0))
    var lower = chain[claim_count / 2], upper = chain[claim_count / 2 + 1]
    timed("add and choose 100,000 claims at one place in a chain", limit: 10s, work: () => {
      for _ in 0..100_000 {
        step = heap.add_claim(0, [lower])
        heap.justify(upper, [step])
        heap.choose(upper, [step])
        if rng.chance(chance_above) { lower = step } else { upper = step }
      }
    })
  }
}

fn smallest_circles() {
  var heap = FactHeap<Int>.new(), circles = List<Choice>()
  chain = add_chain(edit heap, heap.add_evidence(0))
  for at in 2..claim_count by 100 {
    for premise in [chain[at + 1], chain[at]] {
      circles.push(add_spare(edit heap, chain[at], [premise]))
    }
  }

  timed_choices("refuse 20,000 of the smallest circles in a chain", edit heap, circles, :refused)
  longest = add_spare(edit heap, chain[1], [chain[claim_count]])
  timed("then refuse the longest", limit: 10s, work: () => refuse_circle(edit heap, longest))
  ensure(heap.supporting_tree(chain[claim_count])?.size == claim_count + 1, "the chain is whole")
}

// The claim has a long chain above it, and the premise has another beneath it. Both were added
// between the two, but neither has any bearing on the choice.
fn choices_between_chains() {
  var heap = FactHeap<Int>.new()
  report = heap.add_evidence(0)
  claims = List.filled_by(10_000, number => heap.add_claim(number, [report]))
  length = claim_count - 1
  earlier_top = add_chain(edit heap, report, length)[length]
  _ = add_chain(edit heap, heap.add_claim(0, claims), length)
  middles = claims.map(fact => heap.add_claim(0, [heap.add_claim(0, [fact])]))
  later_top = add_chain(edit heap, report, length)[length]

  var circles = List<Choice>(), choices = List<Choice>()
  for at, conclusion in reverse claims {
    circles.push(add_spare(edit heap, conclusion, [heap.add_claim(0, [later_top, middles[at]])]))
    choices.push(add_spare(edit heap, conclusion, [heap.add_claim(0, [earlier_top])]))
  }

  timed_choices("refuse 10,000 short circles between two chains", edit heap, circles, :refused)
  timed_choices("make 10,000 choices between two chains", edit heap, choices)
}

fn new_tests_in_layers() {
  var heap = FactHeap<Int>.new(), rng = random.new(1), claims = List<Fact>()
  var below = List.filled_by(50_000, number => heap.add_evidence(number))
  for _ in 0..20 {
    below = below.map(_ => heap.add_claim(0, pick(edit rng, 3, below)))
    claims.extend(below)
  }

  rng.shuffle(edit claims)
  choices = claims[..100_000].map(conclusion => {
    var premises = shown_premises(heap, conclusion)
    premises.push(heap.add_evidence(0))
    add_spare(edit heap, conclusion, [heap.add_claim(0, premises)])
  })

  timed_choices("choose a new test for 100,000 claims in 20 layers", edit heap, choices)
}

fn choices_after_a_choice() {
  var heap = FactHeap<Int>.new(), rng = random.new(1)
  reports = List.filled_by(20_000, number => heap.add_evidence(number))
  seconds = add_layers(edit heap, edit rng, reports)
  middle = seconds[claim_count / 2].conclusion
  step = heap.add_claim(0, shown_premises(heap, middle))
  heap.justify(middle, [step])
  heap.choose(middle, [step])
  choices = pick_100_000(edit rng, seconds)
  timed_choices("make 100,000 choices in 50 layers, after one of a new claim", edit heap, choices)
}
