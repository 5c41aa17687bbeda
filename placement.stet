// Where some items go when they're laid out group by group.

// A release has to prove each index and sum here. Only the call of `panic` below is left to run.
must only panic explicitly

import ./level { Level }

// `groups` shares out the places among the groups. Item i goes to places[i], and the item that goes
// to place p is sources[p].
pub data Placement { groups: Level, places: List<Int>, sources: List<Int> }

// Takes each item's group. This is a counting sort, so the items of a group keep their order.
pub fn Placement.new(take group_of: List<Int>, group_count: Size) -> Placement {
  spec count = (old group_of).size

  proved require every group in group_of { 0 <= group < group_count }
  claim result.groups.list_count() == group_count and result.groups.item_count() == count
  claim result.places.size == count and result.sources.size == count
  claim every source in result.sources { 0 <= source < count }
  claim every item, place in result.places { 0 <= place < count and result.sources[place] == item }
  claim every group in 0..group_count {
    result.sources[result.groups.offsets[group]..result.groups.offsets[group + 1]]
      == members(old group_of, group, count)
  }

  var sizes = group_sizes(group_of, group_count)
  groups = Level.from_sizes(sizes) catch _ { panic("the sizes add up to the number of items") }
  spec given = group_of

  // The sizes and the groups aren't needed again, so their memory is reused.
  var next = sizes, places = group_of, sources = List.filled(places.size, 0)
  next.copy_from(groups.offsets[..group_count])
  for item in 0..places.size {
    invariant every group in 0..group_count {
      next[group] == groups.offsets[group] + members(given, group, item).size
        and next[group] <= groups.offsets[group + 1]
    }

    invariant every group in 0..group_count {
      sources[groups.offsets[group]..next[group]] == members(given, group, item)
    }

    invariant every done in 0..item {
      groups.offsets[given[done]] <= places[done] < next[given[done]]
        and sources[places[done]] == done
    }

    group = places[item]
    proof members_grow(given, group, item + 1, count)
    places[item] = next[group]
    sources[next[group]] = item
    next[group] += 1
  }

  Placement { groups, places, sources }
}

fn group_sizes(group_of: [Int], group_count: Size) -> List<Int> {
  proved require every group in group_of { 0 <= group < group_count }
  claim result.size == group_count and result.sum() == group_of.size
  claim every group, size in result { size == members(group_of, group, group_of.size).size }

  var sizes = List.filled(group_count, 0)
  for group in group_of { sizes[group] += 1 }

  sizes
}

// Those of the first `count` items that are in a group.
pub spec fn members(group_of: [Int], group: Int, count: Int) -> [Int] {
  require 0 <= count <= group_of.size
  decreases count
  claim result.size <= count and every item in result { 0 <= item < count }

  if count == 0 { return [] }
  earlier = members(group_of, group, count - 1)
  if group_of[count - 1] == group { earlier + [count - 1] } else { earlier }
}

proof fn members_grow(group_of: [Int], group: Int, fewer: Int, more: Int) {
  require 0 <= fewer <= more <= group_of.size
  claim members(group_of, group, fewer).size <= members(group_of, group, more).size
}
