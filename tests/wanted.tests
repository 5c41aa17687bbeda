import random
import ../jagged { Jagged, Mismatch, RepeatedKey, UnwantedKey }
import ./arrays { flat, three_deep, two_deep }
import ./drawing { lookalike, random_keys, samples }
import ./model { Tree }

data Row { order: Int, shipment: Text, price: Int }

test "rows become orders and shipments, and their results go back to the rows" {
  rows = Jagged.from_list([
    Row { order: 9, shipment: "y", price: 80 },
    Row { order: 7, shipment: "x", price: 120 },
    Row { order: 7, shipment: "z", price: 50 },
    Row { order: 9, shipment: "y", price: 200 },
    Row { order: 7, shipment: "x", price: 30 },
  ])

  orders = rows.group_into(rows.map(row => row.order), flat([7, 8, 9]))
  wanted = Jagged<Text>.from_lists([["x", "y", "z"], [], ["y"]])
  shipments = orders.array.group_into(orders.array.map(row => row.shipment), wanted)
  prices = shipments.array.map(row => row.price)
  expect "{prices}" == "[[[120, 30], [], [50]], [], [[80, 200]]]"

  charged = prices.combine(flat([10, 50, 25]), (price, off) => price - price * off / 100)
  expect "{charged}" == "[[[108, 27], [], [45]], [], [[60, 150]]]"
  expect charged.put_back(shipments).put_back(orders) == flat([60, 108, 45, 150, 27])

  totals = charged.reduce(1, all => all.sum())
  expect totals.broadcast_to(orders.array).put_back(orders) == flat([210, 180, 180, 210, 180])
}

// Groups [[1, 2, 3], [], [4]] by [[5, 6, 5], [], [5]], and prints the groups and their keys.
fn wanting(wanted: Jagged<Int>) -> Text {
  grouped = two_deep([[1, 2, 3], [], [4]]).group_into(two_deep([[5, 6, 5], [], [5]]), wanted)
  "{grouped.array} by {grouped.keys}"
}

test "a flat list of wanted keys serves every list, even an empty one" {
  expect wanting(flat([6, 5])) == "[[[2], [1, 3]], [[], []], [[], [4]]] by [[6, 5], [6, 5], [6, 5]]"
}

test "group_by orders each list's groups by itself, where group_into orders them all alike" {
  prices = two_deep([[100, 200], [300, 400]])
  kinds = Jagged<Text>.from_lists([["book", "toy"], ["toy", "book"]])
  grouped = prices.group_by(kinds)
  expect grouped.array == three_deep([[[100], [200]], [[300], [400]]]) and grouped.keys == kinds
  expect prices.group_into(kinds, Jagged<Text>.from_list(["book", "toy"])).array
    == three_deep([[[100], [200]], [[400], [300]]])
}

test "a list of wanted keys serves the lists under its path" {
  keys = three_deep([[[0, 1], [1]], [[2]]])
  grouped = three_deep([[[1, 2], [3]], [[4]]]).group_into(keys, two_deep([[1, 0], [2]]))
  expect "{grouped.array}" == "[[[[2], [1]], [[3], []]], [[[4]]]]"
  expect "{grouped.keys}" == "[[[1, 0], [1, 0]], [[2]]]"
}

test "an empty array gets the wanted groups" {
  grouped = flat([]).group_into(flat([]), flat([1, 2]))
  expect grouped.array == two_deep([[], []])
  expect grouped.array.put_back(grouped) == flat([])
}

test "an item that isn't wanted is refused" {
  expect wanting(flat([5])) fails UnwantedKey { path: [0, 1] }
  expect wanting(flat([])) fails UnwantedKey { path: [0, 0] }
  expect wanting(two_deep([[5, 6], [5], [6]])) fails UnwantedKey { path: [2, 0] }
}

test "a key that's wanted twice is refused, ahead of any item" {
  expect wanting(two_deep([[5], [7, 7], [5]])) fails RepeatedKey { path: [1, 1] }
  expect wanting(flat([5, 6, 6, 5])) fails RepeatedKey { path: [2] }

  // The second list of wanted keys has no list to serve.
  array = three_deep([[[1]], []])
  expect array.group_into(array, two_deep([[1], [2, 2]])) fails RepeatedKey { path: [1, 1] }
}

test "the wanted keys' levels are checked before their repeats" {
  expect wanting(two_deep([[5, 6], [5]])) fails Mismatch { path: [], left_size: 3, right_size: 2 }
  expect wanting(two_deep([[7, 7]])) fails Mismatch { path: [], left_size: 3, right_size: 1 }
}

test "the keys are checked before the wanted keys" {
  expect flat([1, 2]).group_into(flat([5]), Jagged.scalar(5)) fails Mismatch {
    path: [],
    left_size: 2,
    right_size: 1,
  }
}

// Returns the keys under a list and two more, in any order. Now and then one is lost or repeated.
fn wanted_for(keys: Tree, edit rng: random.Rng) -> Tree {
  var wanted = Set.of(keys.values() + [rng.below(20), rng.below(20)]).keys()
  if rng.below(8) == 0 { wanted.remove(rng.below(wanted.size)) }
  if rng.below(16) == 0 { wanted.push(rng.below(3)) }
  rng.shuffle(edit wanted)
  :list(wanted.map(key => Tree.value(key)))
}

test "group_into agrees with the model, and is undone by put_back" (seed: u64) {
  var rng = random.new(seed)
  for (tree, depth) in samples(seed) {
    if depth == 0 { continue }
    array = tree.to_array(depth)
    at = 1 + rng.below(depth)
    keys = random_keys(tree, edit rng, at)
    key_array = keys.to_array(at)
    for wanted_at in 1..=at {
      // About one list in 20 above the wanted ones doesn't match.
      outline = lookalike(keys, edit rng, wanted_at - 1, odds: 20)
      mismatch = tree.first_mismatch(outline)
      holders = if mismatch is none { keys } else { outline }
      wanted = holders.changed_at(wanted_at - 1, list => wanted_for(list, edit rng))
      wanted_array = wanted.to_array(wanted_at)
      if mismatch is some(expected) {
        expect array.group_into(key_array, wanted_array) fails Mismatch(found) and found == expected
        continue
      }

      group_keys = keys.served(at, wanted, wanted_at)
      if wanted.first_repeat(wanted_at) is some(path) {
        expect array.group_into(key_array, wanted_array) fails RepeatedKey(bad) and bad.path == path
      } else if keys.first_missing(group_keys, at) is some(path) {
        expect array.group_into(key_array, wanted_array) fails UnwantedKey(bad) and bad.path == path
      } else {
        grouped = array.group_into(key_array, wanted_array)
        expect grouped.array == tree.grouped_into(keys, group_keys, at).to_array(depth + 1)
        expect grouped.keys == group_keys.to_array(at)
        expect grouped.array.put_back(grouped) == array
      }
    }
  }
}
