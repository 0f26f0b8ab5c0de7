// A list of lists that's kept in one block, so that a million small rings don't take a million
// allocations.
pub type Groups<T> { pub readonly items: List<T> = [], ends: List<Size> = [] }

pub fn Groups.new<T>() -> Groups<T> { Groups {} }

// Returns how many groups have been closed.
pub fn Groups.count(self) -> Size { @ends.size }

// Returns where a group lies in `items`, as a start and an end.
pub fn Groups.bounds(self, index: Int) -> (Size, Size) {
  (if index == 0 { 0 } else { @ends[index - 1] }, @ends[index])
}

pub fn Groups.group(self, index: Int) -> [T] {
  (start, end) = @bounds(index)
  @items[start..end]
}

// Adds an item to the group that's being built.
pub fn Groups.push(edit self, take item: T) { @items.push(item) }

// Ends the group that's being built, and starts the next.
pub fn Groups.close(edit self) { @ends.push(@items.size) }

pub fn Groups.clear(edit self) {
  @items.clear()
  @ends.clear()
}

test "each group has the items that were pushed before it was closed" (lists: List<List<u8>>) {
  var groups = Groups.new<u8>()
  for list in lists {
    for item in list { groups.push(item) }
    groups.close()
  }

  expect groups.count() == lists.size
  for index, list in lists { expect groups.group(index) == list }
}
