// A slow, obvious version of the package, on a tree of ordinary lists. It's written from the spec,
// and calls the real code only to build arrays.
import ../jagged { Jagged, Mismatch }

pub type Tree = value(Int) | list(List<Tree>)

pub fn Tree.items(self) -> List<Tree> {
  :list(items) = self else panic("a value has no items")
  items
}

pub fn Tree.number(self) -> Int {
  :value(number) = self else panic("a list isn't a number")
  number
}

pub fn Tree.values(self) -> List<Int> {
  match self {
    :value(number) => [number]
    :list(items) => items.flat_map(item => item.values())
  }
}

pub fn Tree.printed(self) -> Text {
  match self {
    :value(number) => "{number}"
    :list(items) => "[{items.map(item => item.printed()).join(", ")}]"
  }
}

// Returns the paths of all the items at a depth, in reading order.
pub fn Tree.paths(self, depth: Int) -> List<List<Int>> {
  if depth == 0 { return [[]] }
  var paths = List<List<Int>>()
  for position, item in @items() {
    for rest in item.paths(depth - 1) { paths.push([position].list() + rest) }
  }

  paths
}

pub fn Tree.at(self, path: [Int]) -> Tree {
  if path.is_empty() { self } else { @items()[path[0]].at(path[1..]) }
}

// A tree needs to be told its depth, since one with no values doesn't show it.
pub fn Tree.to_array(self, depth: Int) -> Jagged<Int> {
  if depth == 0 { return Jagged.scalar(@number()) }
  var items: List<Tree> = [self], levels = List<List<Int>>()
  for _ in 0..depth {
    var offsets: List<Int> = [0], below = List<Tree>()
    for item in items {
      below.append(item.items())
      offsets.push(below.size)
    }

    levels.push(offsets)
    items = below
  }

  Jagged.from_offsets(items.map(item => item.number()), levels) catch e { panic("{e}") }
}

// Replaces each item at a depth by what a function makes of it.
pub fn Tree.changed_at(self, depth: Int, change: fn(Tree) -> Tree) -> Tree {
  if depth == 0 { return change(self) }
  var items = List<Tree>()
  for item in @items() { items.push(item.changed_at(depth - 1, change)) }
  :list(items)
}

// Walks both trees in reading order, until either reaches its values.
pub fn Tree.first_mismatch(self, other: Tree) -> Mismatch? {
  :list(left) = self else return none
  :list(right) = other else return none
  if left.size != right.size {
    return Mismatch { path: [], left_size: left.size, right_size: right.size }
  }

  for position in 0..left.size {
    if left[position].first_mismatch(right[position]) is some(inner) {
      return Mismatch { ..inner, path: [position].list() + inner.path }
    }
  }

  none
}

// Combines two trees that match. Once one reaches a value, that goes on down the other.
pub fn Tree.combined(self, other: Tree, pair: fn(Int, Int) -> Int) -> Tree {
  var items = List<Tree>()
  match (self, other) {
    (:value(left), :value(right)) => return :value(pair(left, right))
    (:value(_), :list(right)) => for item in right { items.push(@combined(item, pair)) }
    (:list(left), :value(_)) => for item in left { items.push(item.combined(other, pair)) }
    (:list(left), :list(right)) => for position, item in left {
      items.push(item.combined(right[position], pair))
    }
  }

  :list(items)
}

// Groups the items at the keys' depth. Returns the grouped tree, and the groups' keys.
pub fn Tree.grouped(self, keys: Tree, depth: Int) -> (Tree, Tree) {
  var groups = List<Tree>(), group_keys = List<Tree>()
  if depth > 1 {
    for position, item in @items() {
      (inner, inner_keys) = item.grouped(keys.at([position]), depth - 1)
      groups.push(inner)
      group_keys.push(inner_keys)
    }
  } else {
    for key in keys.items() { group_keys.push_unique(key) }
    for key in group_keys { groups.push(@items_with(keys, key)) }
  }

  (:list(groups), :list(group_keys))
}

// Returns the list of wanted keys that serves each list of these keys.
pub fn Tree.served(self, depth: Int, wanted: Tree, wanted_depth: Int) -> Tree {
  if wanted_depth == 1 { return @changed_at(depth - 1, _ => wanted) }
  var lists = List<Tree>()
  for position, inner in @items() {
    lists.push(inner.served(depth - 1, wanted.at([position]), wanted_depth - 1))
  }

  :list(lists)
}

// Gives each list of the items at the keys' depth a group for each of its own group keys.
pub fn Tree.grouped_into(self, keys: Tree, group_keys: Tree, depth: Int) -> Tree {
  var groups = List<Tree>()
  for position, key in group_keys.items() {
    groups.push(
      if depth == 1 {
        @items_with(keys, key)
      } else {
        @at([position]).grouped_into(keys.at([position]), key, depth - 1)
      }
    )
  }

  :list(groups)
}

// Gives each list of the items at the keys' depth a group for each band, which has the items whose
// keys lie in it.
pub fn Tree.banded(self, keys: Tree, bands: [(Int, Int)], depth: Int) -> Tree {
  var groups = List<Tree>()
  if depth > 1 {
    for position, item in @items() {
      groups.push(item.banded(keys.at([position]), bands, depth - 1))
    }
  } else {
    for (low, high) in bands {
      is_inside = keys.changed_at(1, key => :value(if low <= key.number() <= high { 1 } else { 0 }))
      groups.push(@items_with(is_inside, :value(1)))
    }
  }

  :list(groups)
}

// Returns the path of the first value that equals an earlier one in its list.
pub fn Tree.first_repeat(self, depth: Int) -> List<Int>? {
  for path in @paths(depth - 1) {
    values = @at(path).values()
    for position, value in values {
      if values[..position].has(value) { return path + [position] }
    }
  }

  none
}

// Returns the path of the first value that the other tree's list at the same path doesn't have.
pub fn Tree.first_missing(self, other: Tree, depth: Int) -> List<Int>? {
  for path in @paths(depth - 1) {
    present = other.at(path).values()
    if @at(path).values().find_where(value => not present.has(value)) is some(position) {
      return path + [position]
    }
  }

  none
}

// Returns a list of the items that have a key.
fn Tree.items_with(self, keys: Tree, key: Tree) -> Tree {
  var found = List<Tree>()
  item_keys = keys.items()
  for position, item in @items() {
    if item_keys[position] == key { found.push(item) }
  }

  :list(found)
}

// Undoes a grouping by some keys. Each of them takes the next item from its own group.
pub fn Tree.put_back(self, keys: Tree, group_keys: Tree, depth: Int) -> Tree {
  var items = List<Tree>(), groups = @items().map(group => group.items())
  for position, key in keys.items() {
    if depth > 1 {
      items.push(@at([position]).put_back(key, group_keys.at([position]), depth - 1))
    } else {
      group = group_keys.items().find(key) else panic("the key has no group")
      items.push(groups[group].remove(0))
    }
  }

  :list(items)
}
