// Walks around the ring of a claim's justifications, one at a time, so that a search can stop
// early.
part of network

type Ring {
  network: read Network,
  start: JustificationId,
  ahead: JustificationId,

  // This tells a walk that's about to give `start` from one that has come back to it.
  owes_start: Bool,
}
  claim if @owes_start { @ahead == @start }
  claim (@ahead == @start and not @owes_start) or @network.share_ring(@start, @ahead)

Ring is Iterator {
  fn next(edit self) -> JustificationId? {
    claim if result is some(id) {
      (old self).remaining() == [id] + @remaining()
    } else {
      (old self).remaining().is_empty() and @remaining().is_empty()
    }

    claim never panics
    claim terminates

    if @ahead == @start and not @owes_start { return none }
    @owes_start = false
    replace(edit @ahead, @network.justifications[@ahead].next)
  }
}

// A fact's justifications, starting with its support. Evidence has none.
fn Network.ring_of(self, node: NodeId) -> Ring {
  proved require @has_ring(node)
  claim every id: JustificationId { result.remaining().has(id) == @justifies(id, node) }
  claim result.remaining().is_empty() or result.remaining()[0] == @nodes[node].support
  claim never panics
  claim terminates

  start = node.support
  Ring { network: self, start, ahead: start, owes_start: start != no_justification }
}

// A claim's justifications, apart from its support.
fn Network.spares_of(self, node: NodeId) -> Ring {
  proved require Int(node) < @nodes.size and @justifies(@nodes[node].support, node)
  claim every id in result.remaining() { @justifies(id, node) }
  claim never panics
  claim terminates

  Ring { network: self, start: node.support, ahead: node.support.next, owes_start: false }
}
