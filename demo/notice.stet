// Tries a change notice, and then applies it. This is the README's example.
import support { Entry, Fact, FactHeap }

fn names(heap: FactHeap<Text>, facts: [Fact]) -> Text {
  facts.map(fact => heap.get(fact) else panic("a preview removes nothing")).join(" + ")
}

fn main() {
  var heap = FactHeap<Text>.new()
  rig = heap.add_evidence("rig")
  analysis = heap.add_evidence("analysis")
  coupon = heap.add_evidence("coupon")
  lasts = heap.add_claim("lasts", [rig])
  heap.justify(lasts, [analysis])
  tested = heap.add_claim("tested", [rig, coupon])

  // The last entry is mistyped, since its premises are in the wrong order.
  notice: List<Entry> = [:withdraw(coupon), :strike(lasts, [rig]), :strike(tested, [coupon, rig])]

  impact = heap.preview(notice)
  for change in impact.claims {
    Console.print("{names(heap, [change.fact])} {if change.fell { "falls" } else { "stands" }}")
    for loss in change.lost {
      why = if loss.was_struck { "struck" } else { "needs {names(heap, loss.removed)}" }
      Console.print("  loses {names(heap, loss.premises)} ({why})")
    }

    if change.moved is some(move) {
      Console.print("  moves from {names(heap, move.before)} to {names(heap, move.after)}")
    }
  }

  Console.print("entries skipped: {impact.skipped.size}")

  // Nothing has changed so far. Applying has the same impact, and hands back the values.
  for fallen in heap.apply(notice).fallen { Console.print("removed: {fallen.value}") }
}
