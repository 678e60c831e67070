// A collector for derived facts. A claim lives only while every premise of at least one of its
// justifications lives, all the way down to standing evidence.

pub module

import ./slots { Slots }

// A handle for a piece of evidence or a claim, which can be copied, compared and used as a key.
// Once its fact has fallen, it never finds anything again. Use it only with the heap that it came
// from.
pub type Fact = slots.Fact

// Why a call was refused. A call that's refused changes nothing.
pub type Refusal = full

Refusal is Shown {
  fn text(self) -> Text {
    match self {
      :full => "the heap can't hold more than {slots.max_count} facts"
    }
  }
}

// Holds evidence and claims, each with a value of yours.
pub type FactHeap<T: Owned> { values: Slots<T> }

pub fn FactHeap.new() -> FactHeap<T> { FactHeap { values: Slots.new(slots.max_count) } }

// Adds a fact that needs no justification, and stands until it's withdrawn.
pub fn FactHeap.add_evidence(edit self, take value: T) -> Fact fails Refusal {
  if not @values.has_room() { fail :full }
  @values.add(value)
}

// Returns a fact's value, which can be changed in place, or none if the fact has fallen.
pub fn FactHeap.get(self, fact: Fact) -> edit T? { @values.get(fact) }

// Says whether a fact still stands.
pub fn FactHeap.has(self, fact: Fact) -> Bool { @values.get(fact) is not none }

// Counts the evidence and the claims that stand.
pub fn FactHeap.size(self) -> Size { @values.size }

// Lists every fact that stands, in no particular order. Only this call looks at the whole heap.
pub fn FactHeap.facts(self) -> List<Fact> { @values.facts() }
