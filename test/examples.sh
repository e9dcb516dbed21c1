#!/bin/sh
# Runs README.md's examples, and the callers' programs that say what they print. They go in a copy
# of the package, since adding it to another project is slow.

. tests/callers/helpers.sh

bring_in() { sed 's|^import local/polygrid|import polygrid|' "$1" > "examples/$2"; }

prints_its_comments() {
  bring_in "$1" main.stet
  stet run examples/main.stet > "$work/printed" && printed_its_comments "$1"
}

extract_examples
mkdir -p "$work/polygrid/examples"
cp -R ./*.stet proofs "$work/polygrid"
cd "$work/polygrid"

for name in push parcels first_ids; do
  check "the program in $name.stet" prints_its_comments "$callers/$name.stet"
done

for program in $readme_programs; do
  check "the program in ${program##*/}" prints_its_comments "$program"
done

bring_in "$readme_transfer" transfer.stet
bring_in "$callers/transfer.tests" transfer.tests
cp "$package/tests/helpers.tests" examples
check "README.md's transfer" stet test examples/transfer.stet --thorough

finish
