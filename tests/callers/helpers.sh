# For scripts that use the package as a caller would. They start in the package's folder.

set -eu
package=$PWD
callers=$package/tests/callers
work=$(mktemp -d)
trap 'rm -rf "$work"' EXIT
failures=0

# check LABEL COMMAND...: runs a command, and shows what it printed only if it fails.
check() {
  label=$1
  shift
  if "$@" > "$work/log" 2>&1; then return; fi
  echo "FAILED: $label"
  sed 's/^/  /' "$work/log"
  failures=$((failures + 1))
}

finish() { [ "$failures" -eq 0 ]; }

# Puts each of README.md's examples in a file that's named for the line that it starts on.
extract_examples() {
  awk -v folder="$work" '
    /^```stet/ { file = folder "/readme-" NR ".stet"; next }
    /^```/ { file = "" }
    file != "" { print > file }
  ' "$package/README.md"
  readme_programs=$(grep -l '^fn main' "$work"/readme-*.stet)
  readme_transfer=$(grep -l '^fn store' "$work"/readme-*.stet)
}

# Whether a program printed just the comments on its Console.print lines.
printed_its_comments() {
  sed -n 's|^ *Console\.print(.*)  *// ||p' "$1" | diff - "$work/printed"
}

# new_project NAME KIND: goes to a new project, which has added the package as README.md says.
new_project() {
  cd "$work"
  stet new "$1" "$2" empty > /dev/null
  cd "$1"
  check "adding the package" stet add "$package" local/polygrid
  echo "  may use Random" >> package.stet
}

release_and_run() {
  cp "$1" src/main.stet && stet release && out/main > "$work/printed"
}

# Releases a program, which has to print just what it does when it's run without a release.
prints_the_same_when_released() {
  release_and_run "$1" && stet run > "$work/expected" && diff "$work/expected" "$work/printed"
}
