#!/bin/sh
# Each program in README.md has to print just what the comments beside its prints say.
set -eu
. test/support/importer.sh

awk '
  /^```$/ { program = "" }
  program { print > program }
  /^```stet$/ { program = "../line_" NR ".stet" }
' "$package/README.md"

for program in ../line_*.stet; do
  echo "README.md, $(basename "$program" .stet)"
  cp "$program" src/main.stet
  stet run > ../printed
  sed -n 's|.*Console\.print.* // ||p' "$program" | diff - ../printed
done

# README.md's own just_below has to make float bands meet, wherever the second one starts.
cp "$(grep -l 'fn just_below' ../line_*.stet)" src/main.stet
cat > src/main.tests <<'END'
import local/jagged { Jagged }

// The keys are both zeros, the start, and the floats whose bits are next to the start's.
fn expect_bands_meet_at(start: F64) {
  near = [start.bits() -% 1, start.bits(), start.bits() +% 1].map(bits => F64.from_bits(bits))
  values = (near + [0.0, -0.0, -5e-324]).filter(key => not key.is_nan())
  keys = Jagged.from_list(values)
  bands = [(-F64.infinity(), just_below(start)), (start, F64.infinity())]
  expect keys.group_into_bands(keys, bands).array
    == Jagged.from_lists([values.filter(key => key < start), values.filter(key => key >= start)])
}

test "bands meet at any finite start" (bits: u64) {
  start = F64.from_bits(bits)
  if start.is_finite() { expect_bands_meet_at(start) }
}

test "bands meet at zero, and at the smallest and largest floats" {
  size = each(0.0, 5e-324, F64.smallest_normal(), 1.0, F64.max_value())
  expect_bands_meet_at(each(size, -size))
}
END

stet test --thorough
