import random

test "a steady turnover of facts needs no more memory" {
  var facts = Slots<Int>.new(max_count), network = Network.new(5)
  lasting = facts.add(0, is_evidence: true)
  network.add_evidence(lasting)

  for _ in 0..100 {
    report = facts.add(1, is_evidence: true)
    network.add_evidence(report)
    x = facts.add(2, is_evidence: false)
    network.add_claim(x, [lasting, report])
    y = facts.add(3, is_evidence: false)
    network.add_claim(y, [x])
    network.justify(x, [y, lasting])
    expect not network.has_room(1)

    network.withdraw([report])
    for position in network.fallen { _ = facts.remove(position) }
    expect network.has_room(5) and network.nodes[lasting.position].first_use == no_premise
  }

  expect (network.nodes.size, network.justifications.size, network.premises.size) == (4, 3, 5)
}

// Each of these facts has its place in the list as its position. A network ignores their kinds.
fn new_facts(count: Size) -> List<Fact> {
  var facts = Slots<Int>.new(max_count)
  List.filled_by(count, number => facts.add(number, is_evidence: true))
}

fn suspected_by(edit network: Network, evidence: Fact) -> List<u32> {
  var halfway = copy network
  halfway.decide([evidence])
  network.withdraw([evidence])
  halfway.suspects.map(node => u32(node))
}

test "suspicion stops at a claim that has other support" {
  [a, b, spare, x, y, z] = new_facts(6) else panic("there are six")
  var network = Network.new(max_count)
  for report in [a, b, spare] { network.add_evidence(report) }
  network.add_claim(x, [a])
  network.add_claim(y, [x])
  network.add_claim(z, [y])
  network.justify(x, [spare])
  network.justify(y, [b])

  // Nothing rests on the spare report, and y can move to b without z being disturbed.
  expect suspected_by(edit network, spare) == [spare.position]
  expect suspected_by(edit network, a) == [a.position, x.position]
  expect suspected_by(edit network, b) == [b.position, y.position, z.position]
}

test "a new claim or a rescue uses up one rank, and a withdrawal no others" {
  [a, b, x, y] = new_facts(4) else panic("there are four")
  var network = Network.new(max_count)
  for report in [a, b] { network.add_evidence(report) }
  network.add_claim(x, [a])
  network.add_claim(y, [b])
  network.justify(x, [y])
  expect network.last_rank == 2 * rank_gap

  // The first withdrawal rescues x, and the second rescues nothing.
  for report in [a, b] {
    network.withdraw([report])
    expect network.last_rank == 3 * rank_gap
  }
}

test "a choice only reorders the claims in its way, and uses up one rank if there are any" {
  var facts = Slots<Int>.new(max_count), network = Network.new(max_count)
  report = facts.add(0, is_evidence: true)
  network.add_evidence(report)
  claims = List.filled_by(7, number => facts.add(number, is_evidence: false))
  [x, y, z, top, first, second, on_top] = claims else panic("there are seven")
  for (fact, premise) in [(x, report), (y, x), (z, y), (top, z), (first, report)] {
    network.add_claim(fact, [premise])
  }

  network.add_claim(second, [report])
  network.add_claim(on_top, [top])
  network.justify(x, [first])
  network.justify(second, [on_top])

  // The first of these lowers a premise, the second raises a claim, and the others do neither.
  for (fact, premise) in [(x, first), (second, on_top), (x, report), (x, first)] {
    expect network.choose(fact, [premise], facts) == :chosen
  }

  ranks = claims.map(fact => network.nodes[fact.position].rank)
  expect ranks[..4] == [1, 2, 3, 4].map(number => number * rank_gap) and ranks[6] == 7 * rank_gap
  expect ranks[4] < ranks[0] and ranks[5] > ranks[6]
  expect network.last_rank == 9 * rank_gap
}

test "a claim with the last rank isn't taken for a suspect" {
  [report, x] = new_facts(2) else panic("there are two")
  var network = Network { max_premises: 9, last_rank: max_rank - rank_gap }
  network.add_evidence(report)
  network.add_claim(x, [report])
  expect not network.nodes[x.position].is_suspect
}

test "a preview that rescues, moves and fells claims puts back every cell and the last rank" {
  var facts = Slots<Int>.new(max_count), network = Network.new(max_count)
  [a, b] = [0, 1].map(number => facts.add(number, is_evidence: true)) else panic("two")
  [x, y, z] = [2, 3, 4].map(number => facts.add(number, is_evidence: false)) else panic("three")
  for report in [a, b] { network.add_evidence(report) }
  network.add_claim(x, [a])
  network.add_claim(y, [x])
  network.add_claim(z, [a, y])
  network.justify(x, [y])
  network.justify(y, [b])

  before = copy network
  impact = network.preview([:withdraw(a), :strike(y, [x])], facts)
  expect impact.claims.map(change => change.fact) == [z, y, x]
  expect network.nodes == before.nodes and network.justifications == before.justifications
  expect network.last_rank == before.last_rank
}

// A network and its handles, for tests that look at its ranks.
type Builder { facts: Slots<Int> = Slots.new(max_count), network: Network = Network.new(max_count) }

fn Builder.add_evidence(edit self) -> Fact {
  fact = @facts.add(0, is_evidence: true)
  @network.add_evidence(fact)
  fact
}

fn Builder.add_claim(edit self, premises: [Fact]) -> Fact {
  fact = @facts.add(0, is_evidence: false)
  @network.add_claim(fact, premises)
  fact
}

fn Builder.in_order(self, facts: [Fact]) -> List<Fact> {
  facts.sorted_by(fact => @network.nodes[fact.position].rank)
}

fn pick_few(edit rng: random.Rng, facts: [Fact]) -> List<Fact> {
  List.filled_by(1 + rng.below(3), _ => facts[rng.below(facts.size)])
}

// A choice of premises that rank below its claim needs no search, so this keeps such choices quick.
test "claims that are rescued together keep their order, if their supports allow it" (seed: u64) {
  var rng = random.new(seed), builder = Builder {}
  report = builder.add_evidence()
  var claims: List<Fact> = [builder.add_claim([report])]
  for _ in 0..rng.below(40) {
    conclusion = builder.add_claim(pick_few(edit rng, claims))
    for _ in 0..rng.below(3) {
      builder.network.justify(conclusion, pick_few(edit rng, claims))
    }

    claims.push(conclusion)
  }

  builder.network.justify(claims[0], [builder.add_claim([builder.add_evidence()])])
  builder.network.withdraw([report])
  expect builder.in_order(claims) == claims
}

test "a chain stays in order when many choices crowd into one place" (seed: u64) {
  var rng = random.new(seed), builder = Builder {}
  var chain: List<Fact> = [builder.add_evidence()]
  for at in 0..4 { chain.push(builder.add_claim([chain[at]])) }

  var place = 1 + rng.below(4)
  for _ in 0..200 {
    step = builder.add_claim([chain[place - 1]])
    builder.network.justify(chain[place], [step])
    expect builder.network.choose(chain[place], [step], builder.facts) == :chosen
    chain.insert(place, step)
    place += rng.below(2)
    expect builder.in_order(chain.reversed()) == chain
  }
}
