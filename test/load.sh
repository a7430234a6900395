#!/bin/sh
# Runs the benchmark, which checks its own counts. It takes a few seconds. A scheduler that searched
# its million idle queues would take hours, and be stopped.
set -e
stet build bench/main.stet -o tmp/bench
timeout 120 tmp/bench

# The long dive has to give the recorded answers, both on a plain model and on the real scheduler.
for program in plain_dive dive; do
  stet build bench/$program.stet -o tmp/$program
  answers=$(timeout 120 tmp/$program)
  test "$answers" = "49427764 sent, 2579 waiting, 569657 dropped, digest 7424143455716645138"
done
