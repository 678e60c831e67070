// A certification file for a wing bracket, whose test reports are withdrawn one after another.
import support { Fact, FactHeap }

fn print_tree(heap: FactHeap<Text>, fact: Fact) {
  rows = heap.supporting_tree(fact) else {
    Console.print("Nothing supports it any more.")
    return
  }

  for row in rows {
    title = heap.get(row.fact) else panic("every fact in a tree stands")
    remark = match row.basis {
      :evidence => " [evidence]"
      :premises => ""
      :shown_above => " [see above]"
    }

    Console.print("{"  ".repeat(row.depth)}{title}{remark}")
  }
}

fn withdraw_and_print(edit heap: FactHeap<Text>, report: Fact) {
  Console.print("")
  for at, fallen in heap.withdraw([report]) {
    Console.print("{if at == 0 { "Withdrawn" } else { "Fell" }}: {fallen.value}")
  }
}

fn main() {
  var heap = FactHeap<Text>.new()
  coupons = heap.add_evidence("TR-1 alloy coupons")
  left_rig = heap.add_evidence("TR-2 left fatigue rig")
  right_rig = heap.add_evidence("TR-3 right fatigue rig")
  drawing = heap.add_evidence("DW-4 mirror-image drawing")

  alloy = heap.add_claim("The alloy meets its specification", [coupons])
  left = heap.add_claim("The left bracket lasts", [left_rig, alloy])
  right = heap.add_claim("The right bracket lasts", [right_rig, alloy])
  _ = heap.add_claim("The left rig is calibrated", [left_rig])
  airworthy = heap.add_claim("The mount is airworthy", [left, right])

  // Each bracket also qualifies by its likeness to the other, which makes a circle.
  heap.justify(left, [right, drawing])
  heap.justify(right, [left, drawing])
  print_tree(heap, airworthy)

  // The left bracket is rescued by the right one.
  withdraw_and_print(edit heap, left_rig)
  print_tree(heap, airworthy)

  // Now the brackets only have each other.
  withdraw_and_print(edit heap, right_rig)
  print_tree(heap, airworthy)
}
