// Previews and notices.
part of scale

fn check_notices() {
  small_notices()
  struck_chain()
  notices_about_one_claim()
}

// The large preview comes first, so that small ones would pay for any table that it left behind.
fn small_notices() {
  var heap = FactHeap<Int>.new()
  reports = List.filled_by(claim_count, number => heap.add_evidence(number))
  claims = reports.map(report => heap.add_claim(0, [report]))
  timed("preview retiring a million claims at once", () => {
    impact = heap.preview(claims.map(fact => Entry.retire(fact)))
    ensure(impact.removed == claims, "each claim would fall")
  })

  timed("preview withdrawing 100,000 reports in turn", limit: 10s, work: () => {
    for report in reports[..100_000] {
      ensure(heap.preview([:withdraw(report)]).removed.size == 2, "one claim would fall")
    }
  })

  standard = heap.add_evidence(0)
  for conclusion in claims { heap.justify(conclusion, [standard]) }
  timed("strike from each claim in turn a standard that they all share", () => {
    for conclusion in claims {
      ensure(heap.apply([:strike(conclusion, [standard])]).impact.claims.size == 1, "one loses it")
    }
  })
}

fn struck_chain() {
  var heap = FactHeap<Int>.new()
  report = heap.add_evidence(0)
  base = add_chain(edit heap, report)[1]

  timed("preview and then apply a strike beneath a chain", () => {
    impact = heap.preview([:strike(base, [report])])
    ensure(impact.removed.size == claim_count and impact.claims.size == claim_count, "all fall")
    ensure(heap.apply([:strike(base, [report])]).impact == impact, "the preview was exact")
    ensure(heap.facts() == [report], "only the report is left")
  })
}

// A notice that went through the claim's justifications again for each entry, each move or each
// removed premise would never finish these.
fn notices_about_one_claim() {
  var heap = FactHeap<Int>.new()
  reports = List.filled_by(claim_count, number => heap.add_evidence(number))
  any_one = heap.add_claim(0, [reports[0]])
  for report in reverse reports[1..] { heap.justify(any_one, [report]) }
  _ = heap.add_claim(0, reports)

  timed("preview striking a claim's million justifications at once", () => {
    impact = heap.preview(reports.map(report => Entry.strike(any_one, [report])))
    ensure(impact.removed == [any_one] and impact.claims[0].lost.size == claim_count, "it falls")
  })

  timed("preview withdrawing all of their reports at once", () => {
    impact = heap.preview(reports.map(report => Entry.withdraw(report)))
    ensure(impact.removed.size == claim_count + 2, "both claims would fall")
  })

  timed("withdraw all but one of those reports, by a notice each", () => {
    for report in reports[1..] { _ = heap.apply([:withdraw(report)]) }
    ensure(heap.facts() == [reports[0], any_one], "one justification is enough")
  })
}
