// Keeps the callers' values, and decides which position each fact has. A position is reused once
// its fact has been reclaimed, but a handle never is.

// Positions are u32s, and the largest is left free so that a link can use it for "nothing".
pub const max_count: u32 = 0xffff_ffff

// A slot that reaches this generation is retired, since starting over would revive old handles.
const last_generation: u32 = 0xffff_ffff

// A handle for a piece of evidence or a claim. Use it only with the heap that it came from. It
// carries its fact's kind, since nothing else remembers that once the slot has been reused.
pub type Fact { internal position: u32, generation: u32, internal is_evidence: Bool }

Fact is Equal

Fact is Shown {
  fn text(self) -> Text { "fact {@position}.{@generation}" }
}

// The generation counts the facts that have been removed from the slot.
type Slot<T: Owned> { generation: u32, is_evidence: Bool, value: T? }

pub type Slots<T: Owned> {
  slots: List<Slot<T>>,
  vacant: List<u32>,
  pub readonly capacity: u32,
  pub readonly size: Size,
}
  // Only empty slots are handed out, and none of them twice.
  claim every position in @vacant { position < @slots.size and @slots[position].value is none }
  claim every later in 0..@vacant.size {
    every earlier in 0..later { @vacant[earlier] != @vacant[later] }
  }
  // A retired slot is never used again.
  claim every position in @vacant { @slots[position].generation < last_generation }
  claim every slot in @slots { slot.value is none or slot.generation < last_generation }
  claim @size == @slots.count(slot => slot.value is not none)
  // Every empty slot is handed out again, unless it's retired.
  claim @size + @vacant.size + retired_count(@slots) == @slots.size <= @capacity

// This doesn't use `last_generation`, so that a slot can't be retired early by a change to that.
spec fn retired_count<T: Owned>(slots: [Slot<T>]) -> Int {
  slots.count(slot => slot.generation == u32.max_value())
}

// A spent handle is from an earlier generation of its slot, so it finds nothing.
pub spec fn Slots.is_spent(self, fact: Fact) -> Bool {
  fact.position < @slots.size and fact.generation < @slots[fact.position].generation
}

// Whether the handle's slot holds a fact of its generation, or once did.
pub fn Slots.has_issued(self, fact: Fact) -> Bool {
  slot = @slots.get(fact.position) else return false
  fact.generation < slot.generation
    or (fact.generation == slot.generation and slot.value is not none)
}

// The number of positions, whether they're in use or not.
pub spec fn Slots.extent(self) -> Int { @slots.size }

pub spec fn Slots.is_occupied(self, position: u32) -> Bool {
  position < @slots.size and @slots[position].value is not none
}

// Just these positions have been emptied, and the handles that they had are spent.
pub spec fn vacates<T: Owned>(before: Slots<T>, after: Slots<T>, positions: [u32]) -> Bool {
  by_position = every position: u32 {
    after.is_occupied(position) == (before.is_occupied(position) and not positions.has(position))
  }

  by_fact = every fact: Fact {
    was_held = before.get(fact) is not none
    is_removed = was_held and positions.has(fact.position)
    is_held = after.get(fact) is not none
    is_held == (was_held and not is_removed)
      and after.has_issued(fact) == before.has_issued(fact)
      and if is_removed or before.is_spent(fact) { after.is_spent(fact) }
  }

  after.extent() == before.extent() and by_position and by_fact
}

pub fn Slots.new(capacity: u32) -> Slots<T> { Slots { slots: [], vacant: [], capacity, size: 0 } }

pub fn Slots.has_room(self) -> Bool {
  claim result == (@size + retired_count(@slots) < @capacity)

  not @vacant.is_empty() or @slots.size < @capacity
}

pub fn Slots.add(edit self, take value: T, is_evidence: Bool) -> Fact {
  require @has_room()
  claim if not (old @vacant).is_empty() { @extent() == (old self).extent() }
  claim never panics

  position = @vacant.pop() else {
    @slots.push(Slot { generation: 0, is_evidence, value: none })
    u32(@slots.size - 1)
  }

  @slots[position].is_evidence = is_evidence
  @slots[position].value = value
  @size += 1
  @fact_at(position)
}

// Returns the handle of the fact that has this position now.
pub fn Slots.fact_at(self, position: u32) -> Fact {
  Slot { generation, is_evidence, .. } = @slots[position]
  Fact { position, generation, is_evidence }
}

pub fn Slots.get(self, fact: Fact) -> edit T? {
  edit slot = try @slots.get(fact.position)
  is_its_own = slot.generation == fact.generation and slot.is_evidence == fact.is_evidence
  if is_its_own { try slot.value } else { none }
}

pub fn Slots.remove(edit self, position: u32) -> T {
  edit slot = @slots[position]
  value = slot.value.take() else panic("only a fact that's in the heap is removed")
  slot.generation += 1
  if slot.generation < last_generation { @vacant.push(position) }
  @size -= 1
  value
}

pub fn Slots.facts(self) -> List<Fact> {
  claim every fact: Fact { result.has(fact) == (@get(fact) is not none) }
  claim result.size == @size

  var facts = List<Fact>()
  for position, slot in @slots {
    invariant facts.size == @slots[..position].count(earlier => earlier.value is not none)
    invariant every fact: Fact {
      facts.has(fact) == (fact.position < position and @get(fact) is not none)
    }

    if slot.value is not none { facts.push(@fact_at(u32(position))) }
  }

  facts
}
