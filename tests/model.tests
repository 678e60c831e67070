// A plain model of a heap, which is written from SPEC.md, NOTES.md and README.md, and shares no
// code with the package. agreement.tests compares the two.

// Facts are numbered in the order that they're added.
pub data Rule { conclusion: Int, premises: List<Int> }

pub type Change = withdraw(Int) | strike(Rule) | retire(Int)

// The model only forgets a justification that's struck, and works everything out afresh each time.
pub data Model {
  standing_evidence: List<Int> = [],
  rules: List<Rule> = [],

  // The premises directly beneath each claim in its tree.
  shown: Map<Int, List<Int>> = Map(),

  // The claims for which that's the writer's choice.
  chosen: Set<Int> = Set(),
}

pub fn Model.survivors(self) -> List<Int> {
  var built = Set.of(@standing_evidence)
  loop {
    size_before = built.size
    for rule in @rules {
      if rule.premises.all(premise => built.has(premise)) { built.add(rule.conclusion) }
    }

    if built.size == size_before { return built.keys().sorted() }
  }
}

pub fn Model.complete_rules(self) -> List<Rule> {
  survivors = @survivors()
  @rules.filter(rule => rule.premises.all(premise => survivors.has(premise)))
}

pub fn strikes(notice: [Change], rule: Rule) -> Bool {
  notice.has(:strike(rule)) or notice.has(:retire(rule.conclusion))
}

pub fn Model.apply(edit self, notice: [Change]) {
  @standing_evidence.retain(number => not notice.has(:withdraw(number)))
  @rules.retain(rule => not strikes(notice, rule))
}

pub fn Model.skips(self, change: Change) -> Bool {
  match change {
    :withdraw(number) | :retire(number) => not @survivors().has(number)
    :strike(rule) => not @complete_rules().has(rule)
  }
}

// The survivors that can't be built up while every choice is kept.
pub fn Model.stuck(self) -> List<Int> {
  rules = @rules.filter(rule => {
    not @chosen.has(rule.conclusion) or @shown.get(rule.conclusion) == rule.premises
  })

  built = Model { standing_evidence: @standing_evidence, rules }.survivors()
  @survivors().filter(number => not built.has(number))
}

// Whether these can give up their choices one at a time, and leave no claim stuck. Each has to be
// stuck then, with a spare that isn't, and to have no such claim beneath it.
pub fn Model.can_give_way(self, movers: [Int]) -> Bool {
  stuck = @stuck()
  if movers.is_empty() { return stuck.is_empty() }
  ready = @complete_rules()
    .filter(rule => stuck.has(rule.conclusion) and not rule.premises.any(one => stuck.has(one)))
    .map(rule => rule.conclusion)

  for mover in movers {
    if not ready.has(mover) { continue }
    if @trees([mover]).any(number => number != mover and ready.has(number)) { continue }
    var next = copy self
    _ = next.chosen.swap_remove(mover)
    if next.can_give_way(movers.filter(number => number != mover)) { return true }
  }

  false
}

// The facts in the trees of these.
pub fn Model.trees(self, roots: [Int]) -> List<Int> {
  var found = Set.of(roots)
  loop {
    size_before = found.size
    for number in found.keys() { found.extend(@shown.get(number) else []) }
    if found.size == size_before { return found.keys() }
  }
}
