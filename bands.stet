// Finds the band that a key lies in. A band is its lowest and its highest key, both included.

must only panic explicitly

// Which of the bands a key lies in. `only` has the band's position among those that were given.
pub type Found = no_band | only(Int) | several

// Bands that are arranged for a binary search. They may come in any order, and may overlap.
pub type BandFinder<K: Number> {
  pub readonly bands: List<(K, K)>,

  // The lowest key of each band that can hold anything, in ascending order.
  lows: List<K>,

  // leaders[i] is chosen from the bands that lows[..=i] belong to.
  leaders: List<Leaders>,
}

// The positions of the two bands that reach highest.
data Leaders { first: Int, second: Int? }

pub fn BandFinder.new(bands: [(K, K)]) -> BandFinder<K> {
  by_low = positions_by_low(bands)
  BandFinder {
    bands,
    lows: by_low.map(band => bands[band].0),
    leaders: running_leaders(bands, by_low),
  }
}

// Of the bands that start at or below the key, those that reach it hold it. So only the two that
// reach highest need a look, however many overlap.
pub fn BandFinder.find(self, key: K) -> Found {
  started = @lows.partition_point(low => low <= key)
  if started == 0 { return :no_band }
  leaders = @leaders[started - 1]
  if key > @bands[leaders.first].1 { return :no_band }
  if leaders.second is some(second) and key <= @bands[second].1 { return :several }
  :only(leaders.first)
}

// Returns the positions of the bands that can hold anything, in the order of their lowest keys.
fn positions_by_low<K: Number>(bands: [(K, K)]) -> List<Int> {
  var positions = List<Int>()
  for position, band in bands {
    // This is false if either end is a NaN, so the sort and the search never meet one in a band.
    if band.0 <= band.1 { positions.push(position) }
  }

  positions.sort_by(position => bands[position].0)
  positions
}

// Returns the leaders among the first of some bands, among the first two, and so on.
fn running_leaders<K: Number>(bands: [(K, K)], positions: [Int]) -> List<Leaders> {
  var running = List<Leaders>()
  for band in positions {
    running.push(
      if running.last() is some(leaders) {
        leaders.joined_by(band, bands)
      } else {
        Leaders { first: band, second: none }
      }
    )
  }

  running
}

fn Leaders.joined_by<K: Number>(self, band: Int, bands: [(K, K)]) -> Leaders {
  high = bands[band].1
  if high > bands[@first].1 { return Leaders { first: band, second: @first } }
  if @second is some(second) and high <= bands[second].1 { return self }
  Leaders { first: @first, second: band }
}
