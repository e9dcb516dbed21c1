#!/bin/sh
# Releases programs and a library that have added the package, and tries README.md's examples there.
# The package's own checks and release can all pass while these fail.

. tests/callers/helpers.sh

# Each of README.md's examples goes in a file that's named for the line that it starts on.
awk -v folder="$work" '
  /^```stet/ { file = folder "/readme-" NR ".stet"; next }
  /^```/ { file = "" }
  file != "" { print > file }
' README.md

new_project app tool
check "a program that pushes a crate" prints_its_comments "$callers/push.stet"
check "a program that moves parcels" prints_its_comments "$callers/parcels.stet"
check "the first ids of 400,000 grids" prints_its_comments "$callers/first_ids.stet"
programs=$(grep -l '^fn main' "$work"/readme-*.stet)
for program in $programs; do
  check "the program in ${program##*/}" prints_its_comments "$program"
done

# A call that's added to the package has to be added to every_call.stet too.
calls=$(sed -n 's/^pub fn [A-Za-z]*\.\([a-z_]*\).*/\1/p' "$package"/*.stet | grep -vx new)
for call in $calls; do
  check "that every_call.stet calls $call" grep -qF ".$call(" "$callers/every_call.stet"
done

check "every call with every value" prints_the_same_when_released "$callers/every_call.stet"

cp "$(grep -l '^fn store' "$work"/readme-*.stet)" src/transfer.stet
cp "$callers/transfer.tests" src
check "README.md's transfer" stet test src/transfer.stet --thorough

new_project fall package
cp "$callers/fall.stet" .
check "a library for Stet" stet release
check "a library for WebAssembly" stet release fall.stet --lib wasm -o dist/wasm

finish
