#!/bin/sh
# Releases programs that use this package, and runs them. Each is a separate project that has added
# it, since a user's release has to prove more of the package than one inside this folder does. It
# starts with an empty cache, as a new user does, and takes some minutes, so it's run by hand.
set -e
package=$(cd "$(dirname "$0")/.." && pwd)
work=$(mktemp -d)
trap 'rm -rf "$work"' EXIT
cd "$work"
export STET_CACHE="$work/cache"
failures=0

# Usage: ships NAME PROGRAM_FILE OUTPUT_FILE
ships() {
  rm -rf vehicle
  stet new vehicle tool empty >log 2>&1
  cp "$2" vehicle/src/main.stet
  if (
    cd vehicle && stet add "$package" sub/tether && stet check --fix && stet release &&
      out/main >../printed && diff "../$3" ../printed
  ) >log 2>&1; then
    echo "ok: $1"
  else
    echo "FAILED: $1"
    tail -n 20 log
    failures=$((failures + 1))
  fi
}

# Each of the README's examples is followed by what it prints.
examples=$(awk '
  /^```stet$/ { file = "example" ++count ".stet"; wants_output = 1; next }
  /^```text$/ && wants_output { file = "example" count ".txt"; wants_output = 0; next }
  /^```/ { file = "" }
  file { print >file }
  END { print count }
' "$package/README.md")
for number in $(seq "$examples"); do
  ships "example $number" example$number.stet example$number.txt
done

echo "$failures failed"
test $failures = 0
