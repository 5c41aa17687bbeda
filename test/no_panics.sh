#!/bin/sh
# A program that says `must not panic` has to pass a release. That proves the package's guards
# afresh, and can reject code that meets the claims in proofs/never_panics.stet.
set -eu
package=$PWD
folder=$(mktemp -d)
trap 'rm -rf "$folder"' EXIT

stet new "$folder/app" tool empty
cd "$folder/app"
stet add "$package" local/jagged
cat > src/main.stet <<'END'
must not panic

import local/jagged { Jagged }

fn main() {
  orders = Jagged<Int>.from_lists([[1, 2], [], [3]])
  sizes = orders.reduce(1, all => all.size)
  Console.print("{orders.filter_values(n => n > 1)}")
  Console.print("{sizes}")
  Console.print("{orders.combine(sizes, (n, size) => max(n, size))}")
}
END

stet release
out/main > ../printed
diff - ../printed <<'END'
[[2], [], [3]]
[2, 0, 1]
[[2, 2], [], [3]]
END
