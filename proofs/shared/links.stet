// Says what it means for the cells to be linked correctly. Network's claims say that they always
// are.
//
// Nothing here follows a link more than one step. A note gives each cell a number that orders it
// within its list, and a link is right if it skips no cell of that list.
part of network

spec data PremiseNote {
  is_held: Bool,

  // Decreases along the list of a fact's uses.
  height: Int,

  // The facts that this premise and the later ones of its justification name.
  rest: List<Fact>,
}

// The seats decrease around a ring, apart from one step back up to the highest.
spec data JustificationNote { is_held: Bool, seat: Int }

spec fn Network.holds_premise(self, id: PremiseId) -> Bool {
  Int(id) < @premise_notes.size and @premise_notes[Int(id)].is_held
}

spec fn Network.holds_justification(self, id: JustificationId) -> Bool {
  Int(id) < @justification_notes.size and @justification_notes[Int(id)].is_held
}

spec fn Network.height(self, id: PremiseId) -> Int {
  if Int(id) < @premise_notes.size { @premise_notes[Int(id)].height } else { 0 }
}

spec fn Network.rest(self, id: PremiseId) -> [Fact] {
  if Int(id) < @premise_notes.size { @premise_notes[Int(id)].rest } else { [] }
}

spec fn Network.seat(self, id: JustificationId) -> Int {
  if Int(id) < @justification_notes.size { @justification_notes[Int(id)].seat } else { 0 }
}

// Whether a walk around a ring from one seat to another passes this one. If the two are the same,
// it's a whole turn.
spec fn is_between(from: Int, seat: Int, to: Int) -> Bool {
  if from > to { from > seat > to } else { from > seat or seat > to }
}

spec fn Network.is_use_of(self, id: PremiseId, node: NodeId) -> Bool {
  @holds_premise(id) and @premises[id].fact == node
}

spec fn Network.is_premise_of(self, id: PremiseId, justification: JustificationId) -> Bool {
  @holds_premise(id) and @premises[id].justification == justification
}

spec fn Network.justifies(self, id: JustificationId, node: NodeId) -> Bool {
  @holds_justification(id) and @justifications[id].conclusion == node
}

// The claim that a premise helps to justify.
spec fn Network.user_of(self, id: PremiseId) -> NodeId {
  require Int(id) < @premises.size

  @justifications[@premises[id].justification].conclusion
}

// Each node's list has exactly the premises that name it.
spec fn Network.links_uses(self) -> Bool {
  starts_right = every at, node in @nodes {
    node.first_use == no_premise
      or (@is_use_of(node.first_use, NodeId(at))
        and @premises[node.first_use].previous_use == no_premise)
  }

  steps_right = every id: PremiseId {
    if @holds_premise(id) {
      Premise { fact, previous_use, next_use, .. } = @premises[id]
      (next_use == no_premise
          or (@is_use_of(next_use, fact) and @premises[next_use].previous_use == id))
        and (if previous_use == no_premise {
          @nodes[fact].first_use == id
        } else {
          @is_use_of(previous_use, fact) and @premises[previous_use].next_use == id
        })
        and 0 <= @height(next_use) < @height(id) <= @height(@nodes[fact].first_use)
    }
  }

  skips_none = every id: PremiseId {
    every other: PremiseId {
      if @holds_premise(id) and @is_use_of(other, @premises[id].fact) and other != id {
        @height(other) > @height(id) or @height(other) <= @height(@premises[id].next_use)
      }
    }
  }

  starts_right and steps_right and skips_none
}

// Each justification's list has exactly its premises.
spec fn Network.links_premises(self) -> Bool {
  starts_right = every id: JustificationId {
    if @holds_justification(id) {
      first = @justifications[id].first_premise
      first == no_premise or @is_premise_of(first, id)
    }
  }

  steps_right = every id: PremiseId {
    if @holds_premise(id) {
      Premise { fact, justification, next_premise, .. } = @premises[id]
      @holds_justification(justification)
        and (next_premise == no_premise or @is_premise_of(next_premise, justification))
        and @rest(id) == [@handles[Int(fact)]] + @rest(next_premise)
        and @rest(id).size <= @rest(@justifications[justification].first_premise).size
    }
  }

  skips_none = every id: PremiseId {
    every other: PremiseId {
      if @holds_premise(id) and @is_premise_of(other, @premises[id].justification) and other != id {
        @rest(other).size != @rest(id).size
      }
    }
  }

  starts_right and steps_right and skips_none
}

// The justifications of each claim form one ring.
spec fn Network.links_rings(self) -> Bool {
  steps_right = every id: JustificationId {
    if @holds_justification(id) {
      Justification { conclusion, previous, next, .. } = @justifications[id]
      @justifies(next, conclusion)
        and @justifications[next].previous == id
        and @justifies(previous, conclusion)
        and @justifications[previous].next == id
        and @seat(id) >= 0
    }
  }

  skips_none = every id: JustificationId {
    every other: JustificationId {
      if @holds_justification(id)
          and @justifies(other, @justifications[id].conclusion)
          and other != id {
        @seat(other) != @seat(id)
          and not is_between(@seat(id), @seat(other), @seat(@justifications[id].next))
      }
    }
  }

  steps_right and skips_none
}

// Every cell is either held or listed as vacant, so none is leaked or handed out twice.
spec fn Network.lists_vacancies(self) -> Bool {
  justifications = @vacant_justifications.size
      == @justification_notes.count(note => not note.is_held)
    and @vacant_justifications.all_distinct(id => id)
    and every id in @vacant_justifications {
      Int(id) < @justifications.size and not @holds_justification(id)
    }

  premises = @vacant_premises.size == @premise_notes.count(note => not note.is_held)
    and @vacant_premises.all_distinct(id => id)
    and every id in @vacant_premises { Int(id) < @premises.size and not @holds_premise(id) }

  justifications and premises
}

spec fn with_note<Note: Exact>(notes: [Note], at: Int, note: Note) -> [Note] {
  if 0 <= at < notes.size { notes.with_item_at(at, note) } else { notes + [note] }
}

spec fn Network.notes_with_premise(self, id: PremiseId, premise: Premise) -> [PremiseNote] {
  require Int(premise.fact) < @handles.size

  height = @height(premise.next_use) + 1
  rest = [@handles[Int(premise.fact)]] + @rest(premise.next_premise)
  with_note(@premise_notes, Int(id), PremiseNote { is_held: true, height, rest })
}

// The new justification takes the seat after the support's, and the higher ones move up for it.
spec fn Network.notes_with_justification(
  self,
  id: JustificationId,
  support: JustificationId,
) -> [JustificationNote] {
  seat = if support == no_justification { 0 } else { @seat(support) }
  moved = @justification_notes.map(note => {
    JustificationNote { ..note, seat: if note.seat >= seat { note.seat + 1 } else { note.seat } }
  })

  with_note(moved, Int(id), JustificationNote { is_held: true, seat })
}

spec fn Network.notes_without_premise(self, id: PremiseId) -> [PremiseNote] {
  with_note(@premise_notes, Int(id), PremiseNote { is_held: false, height: 0, rest: [] })
}

spec fn Network.notes_without_justification(self, id: JustificationId) -> [JustificationNote] {
  with_note(@justification_notes, Int(id), JustificationNote { is_held: false, seat: 0 })
}
