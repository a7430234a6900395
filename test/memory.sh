#!/bin/sh
# A scheduler has to take its memory as it's made, and not in mid-dive. The amounts are in KiB.
set -e
if [ ! -r /proc/self/smaps_rollup ]; then
  echo "it reads what Linux says of a process's memory" >"$SKIP_FILE"
  exit 0
fi

stet build bench/memory.stet -o tmp/memory

# Usage: measure QUEUES BLOCKS LIMITS
measure() {
  amounts=$(timeout 120 tmp/memory "$@")
  read -r created grown peak <<END
$amounts
END
  echo "$*: $created at creation, $grown more in the dive, and a peak of $peak"
}

measure 1 4194304 no_limit
test "$created" -ge $((256 * 1024))
test "$grown" -lt 1024
plain_peak=$peak

measure 1 4194304 at_creation
test "$grown" -lt 1024

# With no limit, the room for ages is left untouched.
test $((peak - plain_peak)) -ge $((30 * 1024))
