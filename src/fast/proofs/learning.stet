part of learning

spec fn has_each_class(order: Order) -> Bool {
  opaque
  is_permutation(order.map(class => Int(class)), range_list(0, symbol_count))
}

proof fn every_class_has_length(order: Order, lengths: [Length; symbol_count]) {
  require has_each_class(order), every at in 0..symbol_count { lengths[order[at]] > 0 }
  claim every class in 0..symbol_count { lengths[class] > 0 }
}

spec fn is_ascending(keys: [u32]) -> Bool {
  every at in 0..keys.size {
    every before in 0..at { keys[before] <= keys[at] }
  }
}

spec fn are_leaves(weights: [u32]) -> Bool {
  is_ascending(weights)
    and weights.sum() <= max_total_weight
    and every weight in weights { 0 < weight <= max_total_weight }
}

proof fn each_weight_is_small(weights: [Int]) {
  require every weight in weights { weight > 0 }
  claim every weight in weights { weight <= weights.sum() }
}

proof fn key_is_moved(before: [u32; symbol_count], keys: [u32; symbol_count], place: Int, at: Int) {
  require 0 <= place <= at < symbol_count, keys[place] == before[at]
  require every other in 0..symbol_count {
    other == place or keys[other] == before[if place < other <= at { other - 1 } else { other }]
  }

  claim is_permutation(keys, before)

  prove keys[..] == before[..place] + [before[at]] + before[place..at] + before[at + 1..]
}

proof fn keys_come_apart(
  weights: [Int],
  earlier: Order,
  unsorted: [u32; symbol_count],
  sorted: [u32; symbol_count],
  order: Order,
  leaves: [u32; symbol_count],
) {
  require weights.size == symbol_count,
    weights.sum() <= max_total_weight,
    every weight in weights { 0 < weight <= max_total_weight }
  require has_each_class(earlier), is_permutation(sorted, unsorted), is_ascending(sorted)
  require every at in 0..symbol_count {
    unsorted[at] == weights[earlier[at]] * symbol_count + earlier[at]
  }

  require every at in 0..symbol_count {
    order[at] == sorted[at] % symbol_count and leaves[at] == sorted[at] / symbol_count
  }

  claim has_each_class(order) and are_leaves(leaves)

  prove order.map(class => Int(class)) == sorted.map(key => Int(key % symbol_count))
  prove earlier.map(class => Int(class)) == unsorted.map(key => Int(key % symbol_count))
  prove is_permutation(
    sorted.map(key => Int(key % symbol_count)),
    unsorted.map(key => Int(key % symbol_count)),
  )

  huffman.sum_in_order(order.map(class => Int(class)), leaves.map(leaf => Int(leaf)), weights)
}

spec fn count_of(lengths: [u8], length: Int) -> Int { lengths.count(each => each == length) }

// How many leaves have a parent once there are `made` branches.
spec fn Tree.leaves(self, made: Int) -> Int {
  require 0 <= made < symbol_count

  2 * made - @joined[made]
}

spec fn is_joined(joined: [u8; symbol_count], heights: [Int], made: Int) -> Bool {
  0 <= made < symbol_count
    and heights.size == symbol_count
    and joined[0] == 0
    and heights[0] == 0
    and every count in 1..made + 1 {
      joined[count - 1] <= joined[count] <= joined[count - 1] + 2
        and joined[count] < count
        and 0 < heights[count] <= max_length
        and heights[count] == heights[joined[count]] + 1
    }
}

spec fn Tree.is_whole(self) -> Bool {
  is_joined(@joined, @heights, symbol_count - 1) and @joined[symbol_count - 1] == symbol_count - 2
}

proof fn leaves_grow(tree: Tree, fewer: Int, made: Int) {
  require tree.is_whole(), 0 <= fewer <= made < symbol_count
  claim 0 <= tree.leaves(fewer) <= tree.leaves(made) <= symbol_count
    and tree.joined[fewer] <= tree.joined[made]

  counts_grow(tree, fewer, made)
}

proof fn counts_grow(tree: Tree, fewer: Int, made: Int) {
  require tree.is_whole(), 0 <= fewer <= made < symbol_count
  decreases made
  claim tree.leaves(fewer) <= tree.leaves(made) and tree.joined[fewer] <= tree.joined[made]

  if fewer < made { counts_grow(tree, fewer, made - 1) }
}

// No node without a parent is lighter than `floor`, the last to get one. That keeps the tree low.
spec fn Builder.is_at(self, next: Progress, weights: [u32; symbol_count]) -> Bool {
  Progress { made, leaf, branch } = next
  are_leaves(weights)
    and is_joined(@joined, @heights, made)
    and 0 <= leaf <= symbol_count
    and leaf + branch == 2 * made
    and branch == @joined[made]
    and weights[leaf..].sum() + @branches[branch..made].sum() <= max_total_weight
    and (every at in made..symbol_count { @branches[at] == heavy })
    and @floor >= 1
    and (branch == 0 or @branches[branch - 1] <= @floor)
    and (every at in leaf..symbol_count { weights[at] >= @floor })
    and (every at in branch..made {
      @floor <= @branches[at] <= min(2 * @floor, max_total_weight)
        and every before in branch..at { @branches[before] <= @branches[at] }
    })
    and every count in 1..made + 1 {
      @branches[count - 1] >= least_weights[@heights[count] + 1]
        and @floor >= least_weights[@heights[count]]
    }
}

spec fn Builder.are_lightest(
  self,
  next: Progress,
  weights: [u32; symbol_count],
  first: u32,
  second: u32,
  branch_count: Int,
) -> Bool {
  (leaf, branch) = (next.leaf + 2 - branch_count, next.branch + branch_count)
  0 <= branch_count <= 2
    and 0 <= next.leaf
    and leaf <= symbol_count
    and 0 <= next.branch
    and branch <= next.made < symbol_count
    and first == (if branch_count == 2 { @branches[next.branch] } else { weights[next.leaf] })
    and second == (if branch_count == 0 { weights[next.leaf + 1] } else { @branches[branch - 1] })
    and (leaf == symbol_count or weights[leaf] >= max(first, second))
    and (branch == next.made or @branches[branch] >= max(first, second))
}

proof fn ones_come_first(weights: [u32], count: Int) {
  require is_ascending(weights), every weight in weights { weight > 0 }
  require 0 <= count <= weights.count(weight => weight == 1)
  decreases weights.size
  claim count <= weights.size and every at in 0..count { weights[at] == 1 }

  if weights.size > 0 and weights[weights.size - 1] != 1 {
    ones_come_first(weights[..weights.size - 1], count)
  }
}

proof fn pairs_are_made(weights: [u32; symbol_count], builder: Builder, next: Progress) {
  require are_leaves(weights),
    next.made == weights.count(weight => weight == 1) / 2,
    next.leaf == 2 * next.made,
    next.branch == 0
  require builder.floor == 1, builder.heights.size == symbol_count
  require every at in 0..symbol_count {
    builder.branches[at] == (if at < next.made { 2 } else { heavy })
      and builder.joined[at] == 0
      and builder.heights[at] == Int(at > 0)
  }

  claim builder.is_at(next, weights)

  ones_come_first(weights, next.leaf)
}

proof fn lightest_are_light(
  builder: Builder,
  next: Progress,
  weights: [u32; symbol_count],
  first: u32,
  second: u32,
  branch_count: Int,
) {
  require builder.is_at(next, weights),
    builder.are_lightest(next, weights, first, second, branch_count)

  spec left = weights[next.leaf + 2 - branch_count..].sum()
    + builder.branches[next.branch + branch_count..next.made].sum()
  claim next.made < symbol_count - 1 and min(first, second) >= builder.floor
  claim left >= 0 and first + second + left <= max_total_weight
}

proof fn branch_is_made(
  before: Builder,
  last: Progress,
  builder: Builder,
  next: Progress,
  weights: [u32; symbol_count],
  first: u32,
  second: u32,
  branch_count: Int,
) {
  require before.is_at(last, weights),
    before.are_lightest(last, weights, first, second, branch_count)
  require next.made == last.made + 1 < symbol_count,
    next.leaf == last.leaf + 2 - branch_count,
    next.branch == last.branch + branch_count
  require every at in 0..symbol_count {
    builder.branches[at] == (if at == last.made { first + second } else { before.branches[at] })
      and builder.joined[at] == if at == next.made { next.branch } else { before.joined[at] }
  }

  require builder.heights
      == before.heights.with_item_at(next.made, before.heights[next.branch] + 1),
    builder.floor == max(first, second)
  claim builder.is_at(next, weights)

  lightest_are_light(before, last, weights, first, second, branch_count)
  height = builder.heights[next.made]
  prove next.branch == 0 or before.branches[next.branch - 1] <= builder.floor
  prove builder.floor >= least_weights[height] and before.floor >= least_weights[height - 1]
  least_weights_add_up(height)
  prove is_joined(builder.joined, builder.heights, next.made)
}
