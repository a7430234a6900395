#!/bin/sh
# A scheduler has to take its memory as it's made, and not in mid-dive. The amounts are in KiB.
set -e
if [ ! -r /proc/self/smaps_rollup ]; then
  echo "it reads what Linux says of a process's memory" >"$SKIP_FILE"
  exit 0
fi

stet build bench/memory.stet -o tmp/memory

# Usage: measure QUEUES BLOCKS LIMITS
measure() {
  amounts=$(timeout 120 tmp/memory "$@")
  read -r created grown peak <<END
$amounts
END
  echo "$*: $created at creation, $grown more in the dive, and a peak of $peak"
}

measure 1 4194304 no_limit
test "$created" -ge $((256 * 1024))
test "$grown" -lt 1024
plain_peak=$peak

measure 1 4194304 at_creation
test "$grown" -lt 1024

# With no limit, the room for ages is left untouched.
test $((peak - plain_peak)) -ge $((30 * 1024))

# A limit that's taken away at once has still brought that room into memory.
measure 1 4194304 taken_away
test "$grown" -lt 1024

# Whatever is kept for each block, page or queue comes to over 1 MiB in one of these stores. The
# last has pages of one block.
blocks=2000000
for queues in 1 10000 1000000; do
  measure $queues $blocks no_limit
  test "$grown" -lt 1024
  plain_created=$created

  measure $queues $blocks at_creation
  test "$grown" -lt 1024
  room_for_ages=$((created - plain_created))

  # Only that room comes later, and it's no more than the README says.
  measure $queues $blocks later
  test "$grown" -lt $((room_for_ages + 1024))
  test "$grown" -lt $(((9 * blocks + 32 * queues) / 1024 + 1024))
done
