// Calls that may go through a whole chain, but have to take time only in proportion to it.
part of scale

fn check_slow_calls() {
  chosen_chain()
  large_choices()
  replacements_by_claims()
}

fn chosen_chain() {
  var heap = FactHeap<Int>.new()
  own_report = heap.add_evidence(0)
  conclusion = heap.add_claim(0, [own_report])
  report = heap.add_evidence(0)
  chain = add_chain(edit heap, report)
  (base, top) = (chain[1], chain[claim_count])
  heap.justify(conclusion, [top])

  timed("choose the last claim of a newer chain", limit: 10s, work: () => {
    heap.choose(conclusion, [top])
  })

  ensure(heap.supporting_tree(conclusion)?.size == claim_count + 2, "the tree has the whole chain")
  circle = add_spare(edit heap, base, [top])
  timed("refuse the choice that would close the chain into a circle", () => {
    refuse_circle(edit heap, circle)
  })

  ensure(heap.withdraw([report]).size == claim_count + 1, "the chain falls")
  ensure(heap.justifications(conclusion) == [[own_report]], "the claim stands on its own report")
}

// Both of these are slow, as README.md says, but only take time in proportion to what they join.
fn large_choices() {
  var heap = FactHeap<Int>.new()
  named = add_claim_on_report(edit heap)
  upper = add_chain(edit heap, heap.add_evidence(0))
  lower = add_chain(edit heap, heap.add_evidence(0))
  for conclusion in upper[1..] { heap.justify(conclusion, [named]) }

  var other = copy heap
  join = add_spare(edit heap, upper[1], [lower[claim_count]])
  timed_choices("choose a newer chain for the base of another", edit heap, [join])
  spared = add_spare(edit other, named, [lower[claim_count]])
  timed_choices("choose it for a claim that a million spares name", edit other, [spared])
}

// Each of these goes through the whole chain, as README.md says.
fn replacements_by_claims() {
  var heap = FactHeap<Int>.new()
  chain = add_chain(edit heap, heap.add_evidence(0))
  var report = chain[0]
  timed("replace the report beneath a chain with a new claim, ten times", () => {
    for _ in 0..10 {
      outdated = replace(edit report, heap.add_evidence(0))
      heap.justify(chain[1], [heap.add_claim(0, [report])])
      ensure(heap.withdraw([outdated]).size <= 2, "the chain stands")
    }
  })

  timed("choose a new claim for its base and then fell that, ten times", () => {
    for number in 0..10 {
      brief = heap.add_evidence(number)
      heap.choose(chain[1], add_spare(edit heap, chain[1], [heap.add_claim(0, [brief])]).premises)
      ensure(heap.withdraw([brief]).size == 2, "only the new claim falls")
    }
  })
}
