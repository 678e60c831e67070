// Withdrawals and rescues, in heaps with no choices.
part of scale

fn check_withdrawals() {
  long_circle()
  shared_standard()
  small_neighborhoods()
  many_alternatives()
  alternatives_at_once()
  wide_justifications()
  dossiers()
}

fn long_circle() {
  var heap = FactHeap<Int>.new()
  var report = heap.add_evidence(0)
  var chain = List<Fact>()
  timed("add a chain of claims", () => { chain = add_chain(edit heap, report) })
  (base, top) = (chain[1], chain[claim_count])
  heap.justify(base, [top])

  timed("list the tree of its last claim", () => {
    ensure(heap.supporting_tree(top)?.size == claim_count + 1, "the tree has the whole chain")
  })

  timed("replace the report beneath it a million times", () => {
    report = replace_reports(edit heap, base, report)
  })

  second_report = heap.add_evidence(0)
  heap.justify(top, [second_report])
  timed("rescue it as a circle, from its far end", () => {
    ensure(heap.withdraw([report]).size == 1, "the circle is rescued")
  })

  timed("reclaim the circle", () => {
    ensure(heap.withdraw([second_report]).size == claim_count + 1, "the circle falls")
  })
}

fn shared_standard() {
  var heap = FactHeap<Int>.new()
  standard = heap.add_evidence(0)
  reports = List.filled_by(claim_count, number => heap.add_evidence(number))
  for report in reports { _ = heap.add_claim(0, [standard, report]) }

  timed("withdraw each claim's own report in turn, when all share a standard", () => {
    for report in reports { ensure(heap.withdraw([report]).size == 2, "one claim falls") }
  })
}

// Each claim's spare justification is newer than the claim, so it takes a rescue to get there.
fn small_neighborhoods() {
  var heap = FactHeap<Int>.new()
  reports = List.filled_by(claim_count / 2, number => heap.add_evidence(number))
  claims = reports.map(report => heap.add_claim(0, [report]))
  standard = heap.add_evidence(0)
  for conclusion in claims { heap.justify(conclusion, [heap.add_claim(0, [standard])]) }

  timed("rescue half a million claims in turn", () => {
    for report in reports {
      ensure(heap.withdraw([report]).size == 1, "the claim is rescued")
    }
  })

  timed("list the tree and the justifications of each", () => {
    for conclusion in claims {
      ensure(heap.supporting_tree(conclusion)?.size == 3, "the tree has the spare claim")
      ensure(heap.justifications(conclusion)?.size == 1, "only the spare justification is left")
    }
  })
}

fn many_alternatives() {
  var heap = FactHeap<Int>.new()
  reports = List.filled_by(claim_count, number => heap.add_evidence(number))
  claims = reports.map(report => heap.add_claim(0, [report]))
  any_one = heap.add_claim(0, [claims[0]])
  for premise in reverse claims[1..] { heap.justify(any_one, [premise]) }
  all_of_them = heap.add_claim(0, claims)
  heap.justify(all_of_them, [any_one])

  timed("withdraw all but one of a claim's million justifications in turn", () => {
    for report in reports[..claim_count - 1] { _ = heap.withdraw([report]) }
    ensure(heap.size() == 4 and heap.has(all_of_them), "one justification is enough")
  })
}

// In one of the two orders, each justification that the claim moves to is the next to be doubted.
fn alternatives_at_once() {
  var heap = FactHeap<Int>.new()
  reports = List.filled_by(claim_count, number => heap.add_evidence(number))
  any_one = heap.add_claim(0, [reports[0]])
  for report in reverse reports[1..] { heap.justify(any_one, [report]) }

  var other = copy heap
  timed("withdraw all of a claim's million justifications at once, in both orders", () => {
    ensure(heap.withdraw(reports).size == claim_count + 1, "the claim falls")
    ensure(other.withdraw(reports.reversed()).size == claim_count + 1, "the claim falls")
  })
}

// A rescue that went through a justification again for each premise that it rescued would never
// finish this.
fn wide_justifications() {
  var heap = FactHeap<Int>.new()
  report = heap.add_evidence(0)
  base = heap.add_claim(0, [report])
  parts = List.filled_by(claim_count, number => heap.add_claim(number, [base]))
  _ = heap.add_claim(0, parts)
  _ = heap.add_claim(0, parts.reversed())
  spare = heap.add_evidence(0)
  heap.justify(base, [heap.add_claim(0, [spare])])

  timed("rescue two claims of a million premises, and then reclaim them", () => {
    ensure(heap.withdraw([report]).size == 1, "every claim is rescued")
    ensure(heap.withdraw([spare]).size == claim_count + 5, "every claim falls")
  })
}

fn dossiers() {
  var heap = FactHeap<Int>.new(), rng = random.new(1)
  var reports = List.filled_by(claim_count / 5, number => heap.add_evidence(number))
  timed("add claims in tangled dossiers", () => add_dossiers(edit heap, edit rng, reports))

  rng.shuffle(edit reports)
  doomed = reports[..reports.size / 2]
  var at_once = copy heap
  timed("withdraw 100,000 of their reports at once", () => { _ = at_once.withdraw(doomed) })
  timed("withdraw the same reports in turn", () => {
    for report in doomed { _ = heap.withdraw([report]) }
  })

  ensure(heap.facts() == at_once.facts(), "both ways leave the same survivors")
  _ = heap.withdraw(reports[doomed.size..])
  ensure(heap.size() == 0, "nothing outlives all of the evidence")
}
