// Makes up histories for a heap and its model: random steps, and every one of a family of small
// heaps.
import random
import ./model { Change, Rule }
import ./pair { Pair }

// Picks one to three facts, and perhaps the same one twice.
pub fn pick_few(edit rng: random.Rng, numbers: [Int]) -> List<Int> {
  List.filled_by(1 + rng.below(3), _ => numbers[rng.below(numbers.size)])
}

// Most additions are further justifications, which makes many circles and rescues.
pub fn add_at_random(edit pair: Pair, edit rng: random.Rng) {
  survivors = pair.model.survivors()
  claims = survivors.filter(number => not pair.model.standing_evidence.has(number))
  roll = rng.below(10)
  if roll < 2 or survivors.is_empty() {
    pair.add_evidence()
  } else if roll >= 5 and rng.choice(claims) is some(conclusion) {
    pair.justify(conclusion, pick_few(edit rng, survivors))
  } else {
    pair.add_claim(pick_few(edit rng, survivors))
  }
}

// Picks up to four entries, some of which name what's gone or a justification that was never given.
pub fn pick_notice(pair: Pair, edit rng: random.Rng) -> List<Change> {
  rules = if rng.chance(0.7) { pair.model.complete_rules() } else { copy pair.model.rules }
  var notice = List<Change>()
  for _ in 0..rng.below(5) {
    rule = rng.choice(rules) else break
    premise = rule.premises[0]
    notice.push(match rng.below(8) {
      0 => :retire(rule.conclusion)
      1 => :strike(Rule { ..rule, premises: rule.premises.reversed() })
      2 | 3 if pair.reports.has(premise) => :withdraw(premise)
      else => :strike(rule)
    })
  }

  notice
}

// A few of these name a claim that fell, or a justification that's gone or was never given.
pub fn choose_at_random(edit pair: Pair, edit rng: random.Rng) {
  rules = if rng.chance(0.9) { pair.model.complete_rules() } else { copy pair.model.rules }
  rule = rng.choice(rules) else return
  pair.choose(
    if rng.chance(0.9) { rule } else { Rule { ..rule, premises: rule.premises.reversed() } }
  )
}

// Gives the claims that use a report a new claim on a new report, and withdraws the old one.
pub fn replace_at_random(edit pair: Pair, edit rng: random.Rng) {
  report = rng.choice(pair.model.standing_evidence) else return
  pair.add_evidence()
  pair.add_claim([pair.facts.size - 1])
  for rule in pair.model.complete_rules() {
    if rule.premises.has(report) and rng.chance(0.5) {
      pair.justify(rule.conclusion, [pair.facts.size - 1])
    }
  }

  if rng.chance(0.5) { pair.withdraw([report]) } else { pair.apply([:withdraw(report)]) }
}

// Lists every choice of one or two premises among the first few facts.
fn small_justifications(fact_count: Int) -> List<List<Int>> {
  var choices = List<List<Int>>()
  for high in 0..fact_count {
    choices.push([high])
    for low in 0..high { choices.push([low, high]) }
  }

  choices
}

pub fn each_small_world() -> Pair {
  var pair = Pair {}
  pair.add_evidence()
  pair.add_evidence()
  pair.add_claim(each(small_justifications(2)))
  pair.add_claim(each(small_justifications(3)))
  pair.justify(2, each(small_justifications(4)))
  pair.justify(3, each(small_justifications(4)))
  pair
}
