// The collector's third stage, and the only one that cuts links. It frees the suspects that weren't
// rescued, and every justification that used one or was struck.
part of network

// Each justification of a fallen claim is struck or has a fallen premise, so this frees those too.
fn Network.reclaim_suspects(edit self) {
  proved require @is_decided() and @strikes_held()
  claim @is_settled() and only_removes(old self, self) and drops_lost_rules(old self, self)
  claim @lists_unrescued(@suspects)
  claim never panics
  claim terminates

  proof doubts_match_between_rescues(self)
  @remove_struck()
  @fallen.clear()
  for at in 0..@suspects.size {
    invariant only_removes_unusable(old self, self) and @lists_unrescued(@suspects[..at])
    invariant every id in @struck { not @holds_justification(id) }
    invariant every id: PremiseId {
      if @holds_premise(id) { not @fallen.has(u32(@premises[id].fact)) }
    }

    node = @suspects[at]
    if not node.is_suspect { continue }
    @remove_uses(node)
    @fallen.push(u32(node))
  }

  prove every id: PremiseId {
    if @holds_premise(id) { @stands(@premises[id].fact) }
  }

  prove every id: JustificationId {
    if @holds_justification(id) { @justifications[id].doubts == 0 }
  } by {
    prove every premise: PremiseId {
      if (old self).is_premise_of(premise, id) {
        @is_premise_of(premise, id) and (old self).stands((old self).premises[premise].fact)
      }
    }
  }

  proof unusable_rules_are_lost(old self, self)
}

fn Network.remove_struck(edit self) {
  proved require @strikes_held()
  claim only_removes_unusable(old self, self)
  claim every id in @struck { not @holds_justification(id) }
  claim never panics
  claim terminates

  for at in 0..@struck.size {
    // Removing one leaves the later ones, so each is still held when its turn comes.
    invariant every other in 0..@struck.size {
      @holds_justification(@struck.key_at(other)) == (other >= at)
    }

    @remove_justification(@struck.key_at(at))
  }
}

fn Network.remove_uses(edit self, node: NodeId) {
  proved require Int(node) < @nodes.size
  proved require every id: PremiseId {
    if @is_use_of(id, node) { @justifications[@premises[id].justification].doubts > 0 }
  }

  claim only_removes_unusable(old self, self) and @fallen == old @fallen
  claim every id: PremiseId { not @is_use_of(id, node) }
  claim never panics
  claim terminates

  while node.first_use != no_premise {
    invariant only_removes_unusable(old self, self)
    decreases @height(@nodes[node].first_use)

    @remove_justification(node.first_use.justification)
  }
}
