// Finds where an item is listed now. One that was suggested or issued earlier may have an old label
// or detail, so only its kind and id count.
//
// A list may be of items, or of a prompt's options. `item_in` returns the item that an entry holds.

import ./arguments { Item }

// Returns the first entry that holds the item.
internal fn find_listed<T>(item: Item, list: [T], item_in: pure fn(T) -> read Item?) -> Size? {
  list.find_where(entry => item_in(entry) is some(it) and it.id == item.id and it.kind == item.kind)
}

// Returns the same for each of several items of one kind, in one pass over the list.
internal fn find_each_listed<T>(
  items: [Item],
  kind: Str,
  list: [T],
  item_in: pure fn(T) -> read Item?,
) -> List<Size?> {
  proved require every item in items { item.kind == kind }
  claim result.size == items.size
  claim every at, item in items { result[at] == find_listed(item, list, item_in) }

  var position_by_id = Map<Str, Size>()
  position_by_id.reserve(list.size)
  for at, entry in list {
    if item_in(entry) is some(it) and it.kind == kind {
      _ = position_by_id.get_or_insert(it.id, at)
    }
  }

  items.map(item => position_by_id.get(item.id))
}
