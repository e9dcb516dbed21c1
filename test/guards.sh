#!/bin/sh
# A caller's release rejects a guard in the package's generic code if its proof needs a claim,
# though the package's own release accepts it. This finds any such guard in seconds. To mend one,
# move it to a function in guards.stet. slow/release.sh makes the real releases.

set -eu
report=$(stet check -v polygrid.stet 2>&1) || { echo "$report"; exit 1; }
guards=$(echo "$report" | grep -F 'left to the prover of claims' | cut -d: -f1,2 | sort -u)
if [ -z "$guards" ]; then
  echo "stet check listed no guard that needs a claim, as piece_in's does. Has its wording changed?"
  exit 1
fi

# An inline function's guards belong to its callers, so it counts as generic too.
generic_types=$(sed -nE 's/^[a-z ]*(type|data) ([A-Za-z]+)<.*/\2/p' ./*.stet | paste -sd '|' -)
generic="fn ($generic_types)\\.|fn [A-Za-z0-9_.]+<|inline fn|^($generic_types)<"
status=0
for guard in $guards; do
  declaration=$(head -n "${guard#*:}" "${guard%:*}" | grep '^[A-Za-z]' | tail -n 1)
  if echo "$declaration" | grep -qE "$generic"; then
    echo "$guard: a caller's release would reject this guard, in: $declaration"
    status=1
  fi
done

exit $status
