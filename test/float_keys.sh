#!/bin/sh
# A program that groups by floats mustn't compile. The same program with whole numbers has to.
set -eu
mkdir -p tmp
program=tmp/float_keys.stet
trap 'rm -f $program' EXIT

check() {
  cat > $program <<END
import ../jagged { Jagged }

fn main() {
  keys = Jagged.from_list([1, 2]).map(n => $1)
  Console.print("{keys.$2.array.depth()}")
}
END
  stet check $program 2>&1
}

for call in 'group_by(keys)' 'group_into(keys, keys)'; do
  check '(n, n)' "$call"
  for key in 'F64(n)' '(n, F32(n))'; do
    if report=$(check "$key" "$call"); then
      echo "$call compiled with the key $key"
      exit 1
    fi

    echo "$report" | grep "can't be one, because it.* a float"
  done
done
