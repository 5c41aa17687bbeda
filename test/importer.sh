#!/bin/sh
# A program that imports the package and groups into bands has to pass a release. That checks the
# generic code again, by stricter rules than the package's own proofs meet.
set -eu
package=$PWD
folder=$(mktemp -d)
trap 'rm -rf "$folder"' EXIT

stet new "$folder/app" tool empty
cd "$folder/app"
stet add "$package" local/jagged
cat > src/main.stet <<'END'
import local/jagged { Jagged }

fn main() {
  weights = Jagged<F32>.from_list([0.75, 0.25, 2.0])
  Console.print("{weights.group_into_bands(weights, [(0.0, 0.5), (0.625, 2.0)]).array}")
}
END

stet release
test "$(out/main)" = "[[0.25], [0.75, 2]]"
