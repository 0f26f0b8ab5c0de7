// A list of lists that's kept in one block, so that a million small rings don't take a million
// allocations.
pub type Groups<T> { pub readonly items: List<T> = [], ends: List<Size> = [] }
  claim every index in 0..@ends.size { @start_of(index) <= @ends[index] <= @items.size }

pub spec fn Groups.start_of(self, index: Int) -> Int {
  if 0 < index <= @ends.size { @ends[index - 1] } else { 0 }
}

// The groups that have been closed.
pub spec fn Groups.closed(self) -> [[T]] {
  claim result.size == @ends.size
  claim every index in 0..@ends.size { result[index] == @items[@start_of(index)..@ends[index]] }

  range_list(0, @ends.size)
    .map(index => if 0 <= index < @ends.size { @items[@start_of(index)..@ends[index]] } else { [] })
}

// The group that's being built.
pub spec fn Groups.open(self) -> [T] { @items[@start_of(@ends.size)..] }

pub proof fn Groups.same_groups_are_equal(self, other: Groups<T>) {
  require identical(@closed(), other.closed()), @open().size == 0, other.open().size == 0
  claim identical(self, other)

  @same_groups_start_alike(other, @ends.size)
}

proof fn Groups.same_groups_start_alike(self, other: Groups<T>, count: Int) {
  require identical(@closed(), other.closed()), 0 <= count <= @ends.size
  decreases count
  claim @ends[..count] == other.ends[..count] and @start_of(count) == other.start_of(count)
  claim identical(@items[..@start_of(count)], other.items[..@start_of(count)])

  if count > 0 { @same_groups_start_alike(other, count - 1) }
}

pub fn Groups.new<T>() -> Groups<T> {
  claim result.items.size == 0 and result.count() == 0

  Groups {}
}

// Returns how many groups have been closed.
pub fn Groups.count(self) -> Size {
  claim never panics
  claim terminates

  @ends.size
}

// Returns where a group lies in `items`, as a start and an end.
pub fn Groups.bounds(self, index: Int) -> (Size, Size) {
  (if index == 0 { 0 } else { @ends[index - 1] }, @ends[index])
}

pub fn Groups.group(self, index: Int) -> [T] {
  require 0 <= index < @count()
  claim never panics
  claim terminates
  claim identical(result, @closed()[index])

  (start, end) = @bounds(index)
  @items[start..end]
}

// Adds an item to the group that's being built.
pub fn Groups.push(edit self, take item: T) {
  claim identical(@closed(), old @closed()) and identical(@open(), old @open() + [old item])

  @items.push(item)
}

pub fn Groups.extend<T: Plain>(edit self, items: [T]) {
  claim identical(@closed(), old @closed()) and identical(@open(), old @open() + items)

  @items.extend(items)
}

// Ends the group that's being built, and starts the next.
pub fn Groups.close(edit self) {
  claim identical(@closed(), old @closed() + [old @open()]) and @open().size == 0

  @ends.push(@items.size)
}

// Adds some items and ends their group.
pub fn Groups.add<T: Plain>(edit self, items: [T]) {
  claim identical(@closed(), old @closed() + [old @open() + items]) and @open().size == 0

  @extend(items)
  @close()
}

// Adds the closed groups of `more`.
pub fn Groups.append<T: Plain>(edit self, more: Groups<T>) {
  claim if old @open().size == 0 {
    identical(@closed(), old @closed() + more.closed()) and @open().size == 0
  }

  for index in 0..more.count() { @add(more.group(index)) }
}

pub fn Groups.clear(edit self) {
  @items.clear()
  @ends.clear()
}

test "each group has the items that were pushed before it was closed" (lists: List<List<u8>>) {
  var groups = Groups.new<u8>()
  for list in lists {
    for item in list { groups.push(item) }
    groups.close()
  }

  expect groups.count() == lists.size
  for index, list in lists { expect groups.group(index) == list }
}
