// Where some items go when they're laid out group by group.

import ./level { Level }

// `groups` shares out the places among the groups. Item i goes to places[i], and the item that goes
// to place p is sources[p].
pub data Placement { groups: Level, places: List<Int>, sources: List<Int> }

// Takes each item's group. This is a counting sort, so the items of a group keep their order.
pub fn Placement.new(take group_of: List<Int>, group_count: Size) -> Placement {
  var sizes = List.filled(group_count, 0)
  for group in group_of { sizes[group] += 1 }
  groups = Level.from_sizes(sizes) catch _ { panic("the sizes add up to the number of items") }

  // The sizes and the groups aren't needed again, so their memory is reused.
  var next = sizes, places = group_of, sources = List.filled(places.size, 0)
  next.copy_from(groups.offsets[..group_count])
  for item in 0..places.size {
    group = places[item]
    places[item] = next[group]
    sources[next[group]] = item
    next[group] += 1
  }

  Placement { groups, places, sources }
}
