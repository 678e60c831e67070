// A queue that gives out the item with the lowest key first.

pub data Keyed<Item: Plain + Equal> { key: i128, item: Item }

pub type Queue<Item: Plain + Equal> { heap: Heap<Keyed<Item>> = Heap() }
  claim is_heap(@heap.items(), (a, b) => a.key < b.key)

pub spec fn Queue.entries(self) -> [Keyed<Item>] { @heap.items() }

pub spec fn Queue.has(self, key: Int, item: Item) -> Bool {
  any entry in @entries() { entry.key == key and entry.item == item }
}

pub spec fn Queue.holds(self, item: Item) -> Bool {
  any entry in @entries() { entry.item == item }
}

pub fn Queue.new() -> Queue<Item> { Queue {} }

pub fn Queue.is_empty(self) -> Bool { @heap.is_empty() }

pub fn Queue.push(edit self, key: i128, take item: Item) {
  claim @entries().size == (old self).entries().size + 1 and @has(key, item)
  claim every entry in (old self).entries() { @entries().has(entry) }
  claim every entry in @entries() {
    (old self).entries().has(entry) or entry == Keyed { key, item }
  }

  claim never panics
  claim terminates

  @heap.push(Keyed { key, item }, (a, b) => a.key < b.key)
}

pub fn Queue.pop(edit self) -> Keyed<Item>? {
  spec before = (old self).entries()

  claim (result is none) == before.is_empty() and @entries().size == max(before.size - 1, 0)
  claim every entry in @entries() { before.has(entry) }
  claim if result is some(first) {
    before.has(first) and every entry in before {
      first.key <= entry.key and (entry == first or @entries().has(entry))
    }
  }

  claim never panics
  claim terminates

  @heap.pop((a, b) => a.key < b.key)
}
