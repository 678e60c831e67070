import random

// A network, with the slots that give out its handles.
type Builder { facts: Slots<Int> = Slots.new(max_count), network: Network = Network.new(max_count) }

fn Builder.add_evidence(edit self) -> Fact {
  fact = @facts.add(0, is_evidence: true)
  @network.add_evidence(fact)
  fact
}

fn Builder.add_claim(edit self, premises: [Fact]) -> Fact {
  fact = @facts.add(0, is_evidence: false)
  @network.add_claim(fact, premises)
  fact
}

// Withdraws the evidence, and returns all that was suspected on the way.
fn Builder.withdraw(edit self, evidence: Fact) -> List<Fact> {
  var halfway = copy @network
  halfway.decide([evidence])
  suspects = halfway.suspects.map(node => @facts.fact_at(u32(node)))

  @network.withdraw([evidence])
  for position in @network.fallen { _ = @facts.remove(position) }
  suspects
}

fn Builder.node(self, fact: Fact) -> Node { @network.nodes[fact.position] }

fn Builder.in_order(self, facts: [Fact]) -> List<Fact> { facts.sorted_by(fact => @node(fact).rank) }

fn pick_few(edit rng: random.Rng, facts: [Fact]) -> List<Fact> {
  List.filled_by(1 + rng.below(3), _ => facts[rng.below(facts.size)])
}

test "a steady turnover of facts needs no more memory" {
  var builder = Builder { network: Network.new(5) }
  lasting = builder.add_evidence()
  for _ in 0..100 {
    report = builder.add_evidence()
    x = builder.add_claim([lasting, report])
    y = builder.add_claim([x])
    builder.network.justify(x, [y, lasting])
    expect not builder.network.has_room(1)

    _ = builder.withdraw(report)
    expect builder.network.has_room(5) and builder.node(lasting).first_use == no_premise
  }

  network = builder.network
  expect (network.nodes.size, network.justifications.size, network.premises.size) == (4, 3, 5)
}

test "suspicion stops at a claim that has other support" {
  var builder = Builder {}
  (a, b, spare) = (builder.add_evidence(), builder.add_evidence(), builder.add_evidence())
  x = builder.add_claim([a])
  y = builder.add_claim([x])
  z = builder.add_claim([y])
  builder.network.justify(x, [spare])
  builder.network.justify(y, [b])

  // Nothing rests on the spare report, and y can move to b without z being disturbed.
  expect builder.withdraw(spare) == [spare]
  expect builder.withdraw(a) == [a, x]
  expect builder.withdraw(b) == [b, y, z]
}

test "a new claim or a rescue uses up one rank, and a withdrawal no others" {
  var builder = Builder {}
  (a, b) = (builder.add_evidence(), builder.add_evidence())
  x = builder.add_claim([a])
  y = builder.add_claim([b])
  builder.network.justify(x, [y])
  expect builder.network.last_rank == 2 * rank_gap

  // The first withdrawal rescues x, and the second rescues nothing.
  for report in [a, b] {
    _ = builder.withdraw(report)
    expect builder.network.last_rank == 3 * rank_gap
  }
}

test "a choice only reorders the claims in its way, and uses up one rank if there are any" {
  var builder = Builder {}
  report = builder.add_evidence()
  x = builder.add_claim([report])
  y = builder.add_claim([x])
  z = builder.add_claim([y])
  top = builder.add_claim([z])
  first = builder.add_claim([report])
  second = builder.add_claim([report])
  on_top = builder.add_claim([top])
  builder.network.justify(x, [first])
  builder.network.justify(second, [on_top])

  // The first of these lowers a premise, the second raises a claim, and the others do neither.
  for (fact, premise) in [(x, first), (second, on_top), (x, report), (x, first)] {
    expect builder.network.choose(fact, [premise], builder.facts) == :chosen
  }

  ranks = [x, y, z, top, first, second, on_top].map(fact => builder.node(fact).rank)
  expect ranks[..4] == [1, 2, 3, 4].map(number => number * rank_gap) and ranks[6] == 7 * rank_gap
  expect ranks[4] < ranks[0] and ranks[5] > ranks[6]
  expect builder.network.last_rank == 9 * rank_gap
}

test "a claim can be added with the highest rank there is, and stands" {
  var builder = Builder { network: Network { max_premises: 9, last_rank: max_rank - rank_gap } }
  x = builder.add_claim([builder.add_evidence()])
  expect builder.node(x).rank == max_rank and not builder.node(x).is_suspect
}

test "a preview that rescues, moves and fells claims puts back every cell and the last rank" {
  var builder = Builder {}
  (a, b) = (builder.add_evidence(), builder.add_evidence())
  x = builder.add_claim([a])
  y = builder.add_claim([x])
  z = builder.add_claim([a, y])
  builder.network.justify(x, [y])
  builder.network.justify(y, [b])

  before = copy builder.network
  impact = builder.network.preview([:withdraw(a), :strike(y, [x])], builder.facts)
  after = builder.network
  expect impact.claims.map(change => change.fact) == [z, y, x]
  expect after.nodes == before.nodes and after.justifications == before.justifications
  expect after.last_rank == before.last_rank
}

// A choice of premises that rank below its claim needs no search, so this keeps such choices quick.
test "claims that are rescued together keep their order, if their supports allow it" (seed: u64) {
  var rng = random.new(seed), builder = Builder {}
  report = builder.add_evidence()
  var claims: List<Fact> = [builder.add_claim([report])]
  for _ in 0..rng.below(40) {
    conclusion = builder.add_claim(pick_few(edit rng, claims))
    for _ in 0..rng.below(3) {
      builder.network.justify(conclusion, pick_few(edit rng, claims))
    }

    claims.push(conclusion)
  }

  builder.network.justify(claims[0], [builder.add_claim([builder.add_evidence()])])
  _ = builder.withdraw(report)
  expect builder.in_order(claims) == claims
}

test "a chain stays in order when many choices crowd into one place" (seed: u64) {
  var rng = random.new(seed), builder = Builder {}
  var chain: List<Fact> = [builder.add_evidence()]
  for at in 0..4 { chain.push(builder.add_claim([chain[at]])) }

  var place = 1 + rng.below(4)
  for _ in 0..200 {
    step = builder.add_claim([chain[place - 1]])
    builder.network.justify(chain[place], [step])
    expect builder.network.choose(chain[place], [step], builder.facts) == :chosen
    chain.insert(place, step)
    place += rng.below(2)
    expect builder.in_order(chain.reversed()) == chain
  }
}
