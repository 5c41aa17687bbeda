// What it means for a key to lie in a band, and a search for the one that it lies in. A band is its
// lowest and its highest key, both included.
//
// This file doesn't say `must only panic explicitly`, because an importer's release then rejects
// its indexes as unproved. proofs/never_panics.stet rules out panics instead.

// Nothing that is or holds a NaN, and so differs from itself, lies in a band or ends one.
pub spec fn lies_in<K: Ordered + Plain>(key: K, band: (K, K)) -> Bool {
  key == key and band == band and band.0 <= key and key <= band.1
}

pub spec fn is_in_no_band<K: Ordered + Plain>(key: K, bands: [(K, K)]) -> Bool {
  every band in 0..bands.size { not lies_in(key, bands[band]) }
}

pub spec fn is_only_in<K: Ordered + Plain>(key: K, bands: [(K, K)], band: Int) -> Bool {
  0 <= band < bands.size
    and lies_in(key, bands[band])
    and every other in 0..bands.size { other == band or not lies_in(key, bands[other]) }
}

pub spec fn is_in_several<K: Ordered + Plain>(key: K, bands: [(K, K)]) -> Bool {
  any one in 0..bands.size {
    any other in 0..bands.size {
      one != other and lies_in(key, bands[one]) and lies_in(key, bands[other])
    }
  }
}

pub spec fn is_in_one_band<K: Ordered + Plain>(key: K, bands: [(K, K)]) -> Bool {
  not is_in_no_band(key, bands) and not is_in_several(key, bands)
}

// Whether the key at an index is in no band, and each key before it is in one at least.
pub spec fn is_first_in_no_band<K: Ordered + Plain>(keys: [K], bands: [(K, K)], at: Int) -> Bool {
  0 <= at < keys.size
    and is_in_no_band(keys[at], bands)
    and every earlier in 0..at { not is_in_no_band(keys[earlier], bands) }
}

// Whether every key is in some band, and the one at an index is the first that's in several.
pub spec fn is_first_in_several<K: Ordered + Plain>(keys: [K], bands: [(K, K)], at: Int) -> Bool {
  0 <= at < keys.size
    and is_in_several(keys[at], bands)
    and every earlier in 0..at { not is_in_several(keys[earlier], bands) }
    and every key in keys { not is_in_no_band(key, bands) }
}

// Which of the bands a key lies in. `only` has the band's position among those that were given.
pub type Found = no_band | only(Int) | several

// Bands that are arranged for a binary search. They may come in any order, and may overlap.
pub type BandFinder<K: Ordered + Plain> {
  pub readonly bands: List<(K, K)>,

  // The lowest key of each band that can hold anything, in ascending order.
  lows: List<K>,

  // leaders[i] is chosen from the bands that lows[..=i] belong to.
  leaders: List<Leaders>,

  // The position of the band that each of the lows belongs to.
  by_low: ProofOnly<List<Int>>,
}
  claim is_by_low(@by_low, @bands) and @lows.size == @by_low.size
  claim every at, band in @by_low { identical(@lows[at], @bands[band].0) }
  claim are_running_leaders(@leaders, @bands, @by_low)

// The positions of the two bands that reach highest.
data Leaders { first: Int, second: Int? }

pub fn BandFinder.new(bands: [(K, K)]) -> BandFinder<K> {
  claim identical(result.bands, bands)

  by_low = positions_by_low(bands)
  BandFinder {
    bands,
    lows: by_low.map(band => bands[band].0),
    leaders: running_leaders(bands, by_low),
    by_low: proof_only(by_low),
  }
}

// Of the bands that start at or below the key, those that reach it hold it. So only the two that
// reach highest need a look, however many overlap.
pub fn BandFinder.find(self, key: K) -> Found {
  claim match result {
    :no_band => is_in_no_band(key, @bands)
    :only(band) => is_only_in(key, @bands, band)
    :several => is_in_several(key, @bands)
  }

  if has_nan(key) { return :no_band }
  started = @lows.partition_point(low => low <= key)
  if started == 0 { return :no_band }
  leaders = @leaders[started - 1]
  if key > @bands[leaders.first].1 { return :no_band }
  if leaders.second is some(second) and key <= @bands[second].1 { return :several }
  :only(leaders.first)
}

// Returns the positions of the bands that can hold anything, in the order of their lowest keys.
fn positions_by_low<K: Ordered + Plain>(bands: [(K, K)]) -> List<Int> {
  claim is_by_low(result, bands)

  var starts = List<Start<K>>()
  for position, band in bands {
    invariant every start in starts {
      0 <= start.band < position
        and can_hold(bands[start.band])
        and identical(start.low, bands[start.band].0)
    }

    invariant every done in 0..position {
      if can_hold(bands[done]) {
        any start in starts { start.band == done }
      }
    }

    invariant every later in 0..starts.size {
      every earlier in 0..later { starts[earlier].band != starts[later].band }
    }

    // The sort and the search need ends that all compare with each other.
    if has_nan(band) { continue }
    if band.0 <= band.1 { starts.push(Start { low: band.0, band: position }) }
  }

  starts.sort_by(start => start.low)
  starts.map(start => start.band)
}

// A band's lowest key, and its position.
data Start<K> { low: K, band: Int }

// Returns the leaders among the first of some bands, among the first two, and so on.
fn running_leaders<K: Ordered + Plain>(bands: [(K, K)], positions: [Int]) -> List<Leaders> {
  proved require all_differ(positions)
  proved require every band in positions { 0 <= band < bands.size and can_hold(bands[band]) }
  claim are_running_leaders(result, bands, positions)

  var running = List<Leaders>()
  for at, band in positions {
    invariant are_running_leaders(running, bands, positions[..at])

    running.push(
      if running.last() is some(leaders) {
        leaders.joined_by(band, bands)
      } else {
        Leaders { first: band, second: none }
      }
    )
  }

  running
}

fn Leaders.joined_by<K: Ordered + Plain>(self, band: Int, bands: [(K, K)]) -> Leaders {
  proved require 0 <= band < bands.size and 0 <= @first < bands.size
  proved require if @second is some(second) { 0 <= second < bands.size }

  high = bands[band].1
  if high > bands[@first].1 { return Leaders { first: band, second: @first } }
  if @second is some(second) and high <= bands[second].1 { return self }
  Leaders { first: @first, second: band }
}

// Whether a value is a NaN, or holds one as `(1, NaN)` does. No other value differs from itself.
fn has_nan<V: Equal>(value: V) -> Bool { value != value }

spec fn can_hold<K: Ordered + Plain>(band: (K, K)) -> Bool { band == band and band.0 <= band.1 }

spec fn all_differ(positions: [Int]) -> Bool {
  every later in 0..positions.size {
    every earlier in 0..later { positions[earlier] != positions[later] }
  }
}

// Whether these are the positions of just the bands that can hold anything, each once, in the order
// of their lowest keys.
spec fn is_by_low<K: Ordered + Plain>(positions: [Int], bands: [(K, K)]) -> Bool {
  all_differ(positions)
    and every band in positions { 0 <= band < bands.size and can_hold(bands[band]) }
    and every band in 0..bands.size {
      if can_hold(bands[band]) { positions.has(band) }
    }
    and every later in 0..positions.size {
      every earlier in 0..later { bands[positions[earlier]].0 <= bands[positions[later]].0 }
    }
}

spec fn are_running_leaders<K: Ordered + Plain>(
  running: [Leaders],
  bands: [(K, K)],
  positions: [Int],
) -> Bool {
  running.size == positions.size
    and every at, leaders in running { leaders.lead(bands, positions[..at + 1]) }
}

// Whether these are among some bands, and none of the rest reaches higher than either of them.
spec fn Leaders.lead<K: Ordered + Plain>(self, bands: [(K, K)], positions: [Int]) -> Bool {
  (every band in positions { 0 <= band < bands.size })
    and positions.has(@first)
    and every band in positions { bands[band].1 <= bands[@first].1 }
    and if @second is some(second) {
      positions.has(second)
        and second != @first
        and every band in positions { band == @first or bands[band].1 <= bands[second].1 }
    } else {
      every band in positions { band == @first }
    }
}
