# For scripts that use the package from projects of their own. They start in the package's folder.

set -eu
package=$PWD
callers=$package/tests/callers
work=$(mktemp -d)
trap 'rm -rf "$work"' EXIT
failures=0

# check LABEL COMMAND...: runs a command, and shows what it printed only if it fails.
check() {
  label=$1
  shift
  if "$@" > "$work/log" 2>&1; then return; fi
  echo "FAILED: $label"
  sed 's/^/  /' "$work/log"
  failures=$((failures + 1))
}

finish() { [ "$failures" -eq 0 ]; }

# new_project NAME KIND: goes to a new project, which has added the package as README.md says.
new_project() {
  cd "$work"
  stet new "$1" "$2" empty > /dev/null
  cd "$1"
  check "adding the package" stet add "$package" local/polygrid
  echo "  may use Random" >> package.stet
}

release_and_run() {
  cp "$1" src/main.stet && stet release && out/main > "$work/printed"
}

# Releases a program, which has to print just the comments on its Console.print lines.
prints_its_comments() {
  sed -n 's|^ *Console\.print(.*)  *// ||p' "$1" > "$work/expected"
  release_and_run "$1" && diff "$work/expected" "$work/printed"
}

# Releases a program, which has to print just what it does when it's run without a release.
prints_the_same_when_released() {
  release_and_run "$1" && stet run > "$work/expected" && diff "$work/expected" "$work/printed"
}
