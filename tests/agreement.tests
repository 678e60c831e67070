// Compares the package with the model, on random histories and on small heaps.
import random
import ./histories {
  add_at_random, choose_at_random, each_small_world, pick_few, pick_notice, replace_at_random,
}
import ./model { Change }
import ./pair { Pair }

test "the survivors are the model's, through additions and withdrawals" (seed: u64) {
  var rng = random.new(seed), pair = Pair {}
  for _ in 0..12 {
    for _ in 0..rng.below(30) { add_at_random(edit pair, edit rng) }
    if rng.chance(0.2) and not pair.model.standing_evidence.is_empty() {
      pair.withdraw(pick_few(edit rng, pair.model.standing_evidence))
    } else if rng.choice(pair.model.standing_evidence) is some(evidence) {
      pair.withdraw([evidence])
    }
  }

  pair.expect_agreement()
}

test "the order of withdrawals never changes the survivors" (seed: u64) {
  var rng = random.new(seed), pair = Pair {}
  for _ in 0..120 { add_at_random(edit pair, edit rng) }
  var doomed = pair.handles(pair.model.standing_evidence.filter(_ => rng.chance(0.3)))

  var at_once = copy pair.heap
  _ = at_once.withdraw(doomed)
  for _ in 0..5 {
    rng.shuffle(edit doomed)
    var in_turn = copy pair.heap
    for fact in doomed { _ = in_turn.withdraw([fact]) }
    expect Set.of(in_turn.facts()) == Set.of(at_once.facts())
  }
}

test "withdrawals that overlap, or that are refused, can come in any order too" (seed: u64) {
  var rng = random.new(seed), pair = Pair {}
  for _ in 0..60 { add_at_random(edit pair, edit rng) }
  evidence = copy pair.model.standing_evidence
  anything = pair.model.survivors()
  var batches = List.filled_by(6, _ => {
    pick_few(edit rng, if rng.chance(0.5) { evidence } else { anything })
  })

  // A call takes effect unless it names a claim, even one that has fallen by then.
  for batch in batches {
    if batch.all(number => evidence.has(number)) {
      pair.model.standing_evidence.retain(number => not batch.has(number))
    }
  }

  for _ in 0..5 {
    rng.shuffle(edit batches)
    var heap = copy pair.heap
    for batch in batches {
      _ = heap.withdraw(pair.handles(batch)) catch _ {}
    }

    expect pair.numbers(heap.facts()).sorted() == pair.model.survivors()
  }
}

test "an impact is the model's, through additions and notices" (seed: u64) {
  var rng = random.new(seed), pair = Pair {}
  for _ in 0..12 {
    for _ in 0..rng.below(20) { add_at_random(edit pair, edit rng) }
    pair.apply(pick_notice(pair, edit rng))
  }
}

test "the trees are the model's, through choices, additions, notices and withdrawals" (seed: u64) {
  var rng = random.new(seed), pair = Pair {}
  for _ in 0..8 {
    for _ in 0..rng.below(15) { add_at_random(edit pair, edit rng) }
    for _ in 0..rng.below(15) { choose_at_random(edit pair, edit rng) }
    _ = pair.heap.preview(pair.entries(pick_notice(pair, edit rng)))
    if rng.chance(0.5) and rng.choice(pair.model.standing_evidence) is some(evidence) {
      pair.withdraw([evidence])
    } else {
      pair.apply(pick_notice(pair, edit rng))
    }
  }
}

test "choices last as the model's do, while reports are replaced" (seed: u64) {
  var rng = random.new(seed), pair = Pair {}
  for _ in 0..25 { add_at_random(edit pair, edit rng) }
  for _ in 0..6 {
    for _ in 0..rng.below(6) { add_at_random(edit pair, edit rng) }
    for _ in 0..rng.below(12) { choose_at_random(edit pair, edit rng) }
    replace_at_random(edit pair, edit rng)
  }
}

test "a heap that's given previews answers just as one that isn't" (seed: u64) {
  var rng = random.new(seed), previewed = Pair {}, plain = Pair {}
  for _ in 0..12 {
    for _ in 0..rng.below(20) {
      _ = previewed.heap.preview(previewed.entries(pick_notice(previewed, edit rng)))
      var twin = copy rng
      add_at_random(edit previewed, edit rng)
      add_at_random(edit plain, edit twin)
    }

    notice = pick_notice(plain, edit rng)
    previewed.model.apply(notice)
    plain.model.apply(notice)
    entries = plain.entries(notice)
    expect previewed.heap.apply(entries).impact == plain.heap.apply(entries).impact
    expect previewed.facts == plain.facts
    for fact in plain.facts {
      expect previewed.heap.supporting_tree(fact) == plain.heap.supporting_tree(fact)
      expect previewed.heap.justifications(fact) == plain.heap.justifications(fact)
    }
  }
}

test "notices and withdrawals can come in any order, even if some are refused" (seed: u64) {
  var rng = random.new(seed), pair = Pair {}
  for _ in 0..60 { add_at_random(edit pair, edit rng) }
  evidence = copy pair.model.standing_evidence
  var notices = List.filled_by(8, _ => pick_notice(pair, edit rng))
  for _ in 0..3 {
    notices.push([:withdraw(evidence[rng.below(evidence.size)])])
  }

  // The first two are refused, even if what they mistake for a claim is gone by then.
  for edit notice in notices[..2] { notice.push(:retire(evidence[rng.below(evidence.size)])) }
  for notice in notices[2..] { pair.model.apply(notice) }

  for _ in 0..5 {
    rng.shuffle(edit notices)
    var heap = copy pair.heap
    for notice in notices {
      if notice is [:withdraw(number)] {
        _ = heap.withdraw([pair.facts[number]])
      } else {
        _ = heap.apply(pair.entries(notice)) catch :not_a_claim(_) {}
      }
    }

    expect pair.numbers(heap.facts()).sorted() == pair.model.survivors()
  }
}

test "every world of two reports and two twice-justified claims agrees with the model" {
  var pair = each_small_world()
  first = each(0, 1)
  pair.withdraw([first])
  pair.withdraw([1 - first])
}

test "so does a strike in each of those worlds, with or without a withdrawal" {
  var pair = each_small_world()
  strike: Change = :strike(pair.model.rules[each(0..4)])
  pair.apply(if each(false, true) { [strike, :withdraw(0)] } else { [strike] })
}

test "so do choices of both spares in each of those worlds, and the withdrawals after them" {
  var pair = each_small_world()
  for at in each([2, 3], [3, 2]) { pair.choose(copy pair.model.rules[at]) }
  pair.withdraw([0])
  pair.withdraw([1])
}
