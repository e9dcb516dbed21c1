#!/bin/sh
# Releases programs and a library that have added the package. The package's own checks and release
# can all pass while these fail. After an edit, adding the package takes about a minute.

. tests/callers/helpers.sh

prints_its_comments_when_released() { release_and_run "$1" && printed_its_comments "$1"; }

extract_examples
new_project app tool
for program in "$callers/push.stet" "$callers/parcels.stet" $readme_programs; do
  check "the program in ${program##*/}" prints_its_comments_when_released "$program"
done

# A call that's added to the package has to be added to every_call.stet too.
calls=$(sed -n 's/^pub fn [A-Za-z]*\.\([a-z_]*\).*/\1/p' "$package"/*.stet | grep -vx new)
for call in $calls; do
  check "that every_call.stet calls $call" grep -qF ".$call(" "$callers/every_call.stet"
done

check "every call with every value" prints_the_same_when_released "$callers/every_call.stet"

new_project fall package
cp "$callers/fall.stet" .
check "a library for Stet" stet release
check "a library for WebAssembly" stet release fall.stet --lib wasm -o dist/wasm

finish
