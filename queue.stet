// A queue that gives out the item with the lowest key first.

pub data Keyed<Item: Plain> { key: i128, item: Item }

pub type Queue<Item: Plain> { heap: Heap<Keyed<Item>> = Heap() }
  claim is_heap(@heap.items(), (a, b) => a.key < b.key)

pub spec fn Queue.entries(self) -> [Keyed<Item>] { @heap.items() }

pub fn Queue.new() -> Queue<Item> { Queue {} }

pub fn Queue.is_empty(self) -> Bool { @heap.is_empty() }

pub fn Queue.push(edit self, key: i128, take item: Item) {
  @heap.push(Keyed { key, item }, (a, b) => a.key < b.key)
}

pub fn Queue.pop(edit self) -> Keyed<Item>? { @heap.pop((a, b) => a.key < b.key) }
