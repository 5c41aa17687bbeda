#!/bin/sh
# A program that imports the package and groups into bands has to pass a release. That checks the
# generic code again, by stricter rules than the package's own proofs meet.
set -eu
package=$PWD
folder=$(mktemp -d)
trap 'rm -rf "$folder"' EXIT

stet new "$folder/app" tool empty
cd "$folder/app"
stet add "$package" local/jagged
cat > src/main.stet <<'END'
import local/jagged { Jagged }

type Grams = Int where 1 <= it <= 5000

fn main() {
  weights = Jagged<F32>.from_list([0.75, 0.25, 2.0])
  Console.print("{weights.group_into_bands(weights, [(0.0, 0.5), (0.625, 2.0)]).array}")

  grams = Jagged<Grams>.from_list([700, 120, 500])
  banded = grams.group_into_bands(grams, [(1, 500), (501, 5000)])
  Console.print("{banded.array} {banded.array.put_back(banded)}")
  _ = grams.group_into_bands(grams, [(1, 500), (500, 5000)]) catch e { Console.print("{e}") }

  sizes = Jagged<Size>.from_list([0, 5, 3])
  Console.print("{sizes.group_into_bands(sizes, [(0, 3), (4, 20)]).array}")
}
END

stet release
out/main > ../printed
diff - ../printed <<'END'
[[0.25], [0.75, 2]]
[[120, 500], [700]] [700, 120, 500]
the item at path [2] has a key that's in more than one band
[[0, 3], [5]]
END
