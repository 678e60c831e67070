// Reports that are withdrawn or replaced beneath choices, and the choices that come after that.
part of scale

fn check_replacements() {
  chosen_reports()
  circle_beneath_choices()
  choices_before_a_replacement()
  choices_after_a_replacement()
  small_choices_at_random()
}

// A choice is known to be lost as soon as its own report is withdrawn.
fn chosen_reports() {
  var heap = FactHeap<Int>.new()
  chain = add_chain(edit heap, heap.add_evidence(0))
  timed("replace a chosen report beneath a chain a million times", () => {
    _ = replace_reports(edit heap, chain[1], chain[0], chooses_each: true)
  })
}

// Every claim could leave its choice for the analysis, but only the lowest has to.
fn circle_beneath_choices() {
  var heap = FactHeap<Int>.new()
  chain = add_chain(edit heap, heap.add_evidence(0))
  analysis = heap.add_evidence(0)
  for at in 2..=claim_count {
    heap.choose(chain[at], [chain[at - 1]])
    heap.justify(chain[at], [analysis])
  }

  heap.justify(chain[1], [chain[2]])
  all_of_them = heap.add_claim(0, chain[1..])
  timed("withdraw a report that leaves a circle beneath a million choices", () => {
    ensure(heap.withdraw([chain[0]]).size == 1 and heap.has(all_of_them), "no claim falls")
  })

  ensure(heap.supporting_tree(chain[claim_count])?.size == claim_count, "only one choice ends")
}

fn choices_before_a_replacement() {
  var layers = Layers.new()
  timed_choices("make 100,000 choices in 20 layers", edit layers.heap, layers.choices)
  layers.replace_report()
  ended = layers.choices.count(choice => {
    layers.heap.justifications(choice.conclusion)?.first() != choice.premises
  })

  ensure(ended == 0, "the replacement ended {ended} choices")
}

fn choices_after_a_replacement() {
  var layers = Layers.new()
  layers.replace_report()
  timed_choices("then make 100,000 choices in those layers", edit layers.heap, layers.choices)
}

// Each choice or circle here is about a few neighbors in a chain, whatever has been done to that.
fn small_choices_at_random() {
  var heap = FactHeap<Int>.new(), rng = random.new(1)
  chain = add_chain(edit heap, heap.add_evidence(0))
  var report = chain[0]
  for _ in 0..3 {
    var choices = List<Choice>(), circles = List<Choice>()
    for _ in 0..10_000 {
      at = 10 + rng.below(claim_count - 20)
      below = add_few(edit heap, edit rng, chain[at - 1 - rng.below(5)])
      choices.push(add_spare(edit heap, chain[at], [chain[at - 1], below]))
      above = add_few(edit heap, edit rng, chain[at + rng.below(5)])
      circles.push(add_spare(edit heap, chain[at], [above]))
    }

    timed_choices("make 10,000 small choices in a chain, at random", edit heap, choices)
    timed_choices("refuse 10,000 short circles there", edit heap, circles, :refused)

    outdated = replace(edit report, heap.add_evidence(0))
    heap.justify(chain[1], [heap.add_claim(0, [report])])
    timed("replace the report beneath it with a new claim", () => { _ = heap.withdraw([outdated]) })
  }
}
