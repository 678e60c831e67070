import ./slots { Slots }

test "a steady turnover of facts needs no more memory" {
  var facts = Slots<Int>.new(max_count), network = Network.new(5)
  lasting = facts.add(0)
  network.add_evidence(lasting)

  for _ in 0..100 {
    report = facts.add(1)
    network.add_evidence(report)
    x = facts.add(2)
    network.add_claim(x, [lasting, report])
    y = facts.add(3)
    network.add_claim(y, [x])
    network.justify(x, [y, lasting])
    expect not network.has_room(1)

    network.withdraw([report], position => { _ = facts.remove(position) })
    expect network.has_room(5) and network.nodes[lasting.position].first_use == no_premise
  }

  expect (network.nodes.size, network.justifications.size, network.premises.size) == (4, 3, 5)
}
