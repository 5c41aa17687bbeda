// Where some items go when they're laid out group by group.

import ./level { Level }

// `groups` shares out the places among the groups. Item i goes to places[i], and the item that goes
// to place p is sources[p].
pub data Placement { groups: Level, places: List<Int>, sources: List<Int> }

// Takes each item's group. This is a counting sort, so the items of a group keep their order.
pub fn Placement.new(group_of: [Int], group_count: Size) -> Placement {
  var sizes = List.filled(group_count, 0)
  for group in group_of { sizes[group] += 1 }
  groups = Level.from_sizes(sizes) catch _ { panic("the sizes add up to the number of items") }

  var next = copy groups.offsets[..group_count]
  var places = List<Int>(), sources = List.filled(group_of.size, 0)
  places.reserve(group_of.size)
  for item, group in group_of {
    places.push(next[group])
    sources[next[group]] = item
    next[group] += 1
  }

  Placement { groups, places, sources }
}
