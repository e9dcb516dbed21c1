#!/bin/sh
# Releases every_call.stet a call at a time, and a value at a time. It takes about ten minutes.

. tests/callers/helpers.sh

every_call=$callers/every_call.stet
new_project app tool

# Each call is released without the others.
first=$(($(grep -n 'One call to a line' "$every_call" | cut -d: -f1) + 1))
last=$(awk -v first="$first" 'NR > first && /^}/ { print NR - 1; exit }' "$every_call")
for line in $(seq "$first" "$last"); do
  sed "$first,$last{$line!d;}" "$every_call" > "$work/alone.stet"
  check "line $line of every_call.stet alone" prints_the_same_when_released "$work/alone.stet"
done

# If a program has any claim, its release proves the grid's own again, for its type of value.
for line in $(grep -n '^  with_value' "$every_call" | cut -d: -f1); do
  sed "$line!{/^  with_value/d;}" "$every_call" > "$work/claim.stet"
  echo 'claim every text: Str { shout(text).size == text.size }' >> "$work/claim.stet"
  rm -rf proofs  # A new project has no saved proofs to help it.
  check "the value on line $line, and a claim" prints_the_same_when_released "$work/claim.stet"
done

finish
