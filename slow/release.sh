#!/bin/sh
# Releases programs that use this package, and runs them. Each is a separate project that has added
# it, since a user's release has to prove more of the package than one inside this folder does. It
# starts with an empty cache, as a new user does, and takes some minutes, so it's run by hand.
set -e
package=$(cd "$(dirname "$0")/.." && pwd)
work=$(mktemp -d)
trap 'rm -rf "$work"' EXIT
cd "$work"
export STET_CACHE="${STET_CACHE:-$work/cache}"
failures=0

# Usage: ships NAME FILE [MUST_LINE...]
# Puts those lines at the top of FILE.stet, and expects its release to print FILE.txt.
ships() {
  name=$1 file=$2
  shift 2
  for line; do name="$name, $line"; done
  rm -rf vehicle
  stet new vehicle tool empty >log 2>&1
  printf '%s\n' "$@" "" | cat - "$file.stet" >vehicle/src/main.stet
  if (
    cd vehicle && stet add "$package" sub/tether && stet check --fix && stet release &&
      out/main >../printed && diff "../$file.txt" ../printed
  ) >log 2>&1; then
    echo "ok: $name"
  else
    echo "FAILED: $name"
    tail -n 20 log
    failures=$((failures + 1))
  fi
}

# Each of the README's examples is followed by what it prints.
examples=$(awk '
  /^```stet$/ { file = "example" ++count ".stet"; wants_output = 1; next }
  /^```text$/ && wants_output { file = "example" count ".txt"; wants_output = 0; next }
  /^```/ { file = "" }
  file { print >file }
  END { print count }
' "$package/README.md")
for number in $(seq "$examples"); do
  ships "example $number" example$number
  ships "example $number" example$number "must not panic" "must terminate"
done
ships "example 1" example1 "must only panic explicitly"

cat >plain.stet <<'END'
import sub/tether { Scheduler }

fn main() {
  var buffer = List.filled(1024, u8(0))
  var link = Scheduler.new([3, 1], 1024, size_limit: 1024)
  _ = link.enqueue(0, "abc")
  if link.dequeue(edit buffer) is some(sent) { Console.print("{sent.size}") }
}
END
echo 3 >plain.txt
ships "one message" plain "must not panic"
ships "one message" plain "must terminate"

cat >dated.stet <<'END'
import sub/tether { Scheduler }

fn main() {
  var buffer = List.filled(1024, u8(0))
  var link = Scheduler.new([3, 1], 1024, size_limit: 1024, age_limits: [100])
  _ = link.enqueue(0, "abc")
  link.set_time(40)
  link.set_age_limit(0, 50)
  if link.dequeue_dated(edit buffer) is some(sent) and sent.age is some(age) {
    Console.print("{sent.size} {age}")
  }
}
END
echo 3 40 >dated.txt
ships "one dated message" dated "must not panic" "must terminate"

# A user's own claims and guards may rest on the package's claims, and name its terms.
cat >claims.stet <<'END'
import sub/tether { Scheduler }

fn offer(edit link: Scheduler, message: [u8]) {
  require link.queue_count() > 0
  claim link.lost_to_age(0) == (old link).lost_to_age(0)
  claim link.lost(0).messages >= (old link).lost(0).messages
  claim if succeeds {
    link.stats(0).accepted.messages == (old link).stats(0).accepted.messages + 1
  }

  _ = link.enqueue(0, message)
}

fn send(edit link: Scheduler, edit buffer: [u8]) -> Int? {
  claim if succeeds and result is some(queue) {
    link.stats(queue).sent.messages == (old link).stats(queue).sent.messages + 1
  }

  sent = try link.dequeue(edit buffer)
  Console.print("{buffer[..sent.size].utf8_lossy()} {link.stats(sent.queue).sent.bytes}")
  sent.queue
}

fn main() {
  var buffer = List.filled(1024, u8(0))
  var link = Scheduler.new([3, 1], 1024, size_limit: 1024)
  offer(edit link, "abc")
  _ = send(edit link, edit buffer)
}
END
echo abc 3 >claims.txt
ships "claims of its own" claims "must not panic" "must terminate"

# What a release has to prove depends on the calls that the program makes. So this tries each mix of
# the five that change a scheduler, each of the others alone, and then all of them. The compiler
# can't know `n`.
cat >calls <<'END'
_ = link.enqueue(n, "abc") catch e { Log.line("{e}") }
_ = link.dequeue(edit buffer) catch e { Log.line("{e}") }
_ = link.dequeue_dated(edit buffer) catch e { Log.line("{e}") }
link.set_time(n) catch e { Log.line("{e}") }
link.set_age_limit(n, n) catch e { Log.line("{e}") }
if n < 2 { Log.line("{link.stats(n).sent.bytes}") }
if n < 2 { Log.line("{link.expired(n).bytes}") }
Log.line("{link.free_blocks()}")
Log.line("{link.queue_count()}")
END
for name in $(sed -n 's/^pub fn Scheduler\.\([a-z_]*\)(.*self.*/\1/p' "$package/tether.stet"); do
  grep -qF "link.$name(" calls || { echo "this script needs a call of $name" && exit 1; }
done

echo "0 64" >mix.txt
for mix in $(seq 31) 32 64 128 256 511; do
  cat >mix.stet <<END
import sub/tether { Scheduler }

fn main() {
  n = Env.args().size
  var buffer = List.filled(64, u8(0))
  var link = Scheduler.new([3, 1], 1024, size_limit: buffer.size)
$(awk -v mix=$mix 'int(mix / 2 ^ (NR - 1)) % 2 { print "  " $0 }' calls)
  Console.print("{n} {buffer.size}")
}
END
  calls=$(grep -o 'link\.[a-z_]*' mix.stet | paste -s -d ' ' -)
  ships "$calls" mix
  ships "$calls" mix "must not panic" "must terminate"
done

echo "$failures failed"
test $failures = 0
