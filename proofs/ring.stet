// Says what a walk around a ring has left to give, and why that's all of the ring at first.
part of network

// The node's support leads into the ring of its justifications, unless it has none at all.
spec fn Network.has_ring(self, node: NodeId) -> Bool {
  Int(node) < @nodes.size
    and if @nodes[node].support == no_justification {
      every id: JustificationId { not @justifies(id, node) }
    } else {
      @justifies(@nodes[node].support, node)
    }
}

spec fn Network.share_ring(self, one: JustificationId, other: JustificationId) -> Bool {
  @holds_justification(one) and @justifies(other, @justifications[one].conclusion)
}

spec fn Ring.remaining(self) -> [JustificationId] {
  if @ahead == @start and not @owes_start { [] } else { @network.rest_of_ring(@start, @ahead) }
}

// The justifications from `at` on, until the walk is back at `start`.
spec fn Network.rest_of_ring(
  self,
  start: JustificationId,
  at: JustificationId,
) -> [JustificationId] {
  decreases (Int(at == start), @laps_left(start, at), @seat(at))
  claim if @share_ring(start, at) {
    every id: JustificationId {
      result.has(id) == (@share_ring(start, id) and not @is_passed(start, id, at))
    }
  }

  if not @share_ring(start, at) { return [] }
  next = @justifications[at].next
  [at] + if next == start { [] } else { @rest_of_ring(start, next) }
}

// Whether a walk around a ring has been through this justification by the time that it gets to
// `at`.
spec fn Network.is_passed(
  self,
  start: JustificationId,
  id: JustificationId,
  at: JustificationId,
) -> Bool {
  at != start and (id == start or is_between(@seat(start), @seat(id), @seat(at)))
}

// 1 if a walk around a ring has yet to step back up to the highest seat, and otherwise 0.
spec fn Network.laps_left(self, start: JustificationId, at: JustificationId) -> Int {
  Int(@seat(at) < @seat(start))
}
