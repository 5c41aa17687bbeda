#!/bin/sh
# A program that groups into bands has to pass a release, with each of these types of key. That
# checks the generic code again, by stricter rules than the package's own proofs meet.
set -eu
. test/support/importer.sh

cat > src/main.stet <<'END'
import local/jagged { Jagged }

type Grams = Int where 1 <= it <= 5000

fn main() {
  weights = Jagged<F32>.from_list([0.75, 0.25, 2.0])
  Console.print("{weights.group_into_bands(weights, [(0.0, 0.5), (0.625, 2.0)]).array}")

  grams = Jagged<Grams>.from_list([700, 120, 500])
  banded = grams.group_into_bands(grams, [(1, 500), (501, 5000)])
  Console.print("{banded.array} {banded.array.put_back(banded)}")
  _ = grams.group_into_bands(grams, [(1, 500), (500, 5000)]) catch e { Console.print("{e}") }

  sizes = Jagged<Size>.from_list([0, 5, 3])
  Console.print("{sizes.group_into_bands(sizes, [(0, 3), (4, 20)]).array}")

  waits = Jagged<Duration>.from_list([90s, 5s])
  Console.print("{waits.group_into_bands(waits, [(0s, 59s), (1m, 1h)]).array}")

  versions = Jagged<(Int, Int)>.from_list([(2, 0), (1, 12)])
  banded_versions = versions.group_into_bands(versions, [((1, 0), (1, 99)), ((2, 0), (2, 99))])
  Console.print("{banded_versions.array}")
}
END

stet release
out/main > ../printed
diff - ../printed <<'END'
[[0.25], [0.75, 2]]
[[120, 500], [700]] [700, 120, 500]
the item at path [2] has a key that's in more than one band
[[0, 3], [5]]
[[5s], [90s]]
[[(1, 12)], [(2, 0)]]
END
