#!/bin/sh
# Runs the benchmark, which checks its own counts. It takes a few seconds. A scheduler that searched
# its million idle queues would take hours, and be stopped.
set -e
stet build bench/main.stet -o tmp/bench
timeout 120 tmp/bench

# The long dive has to give the recorded answers, both on a plain model and on the real scheduler.
for program in plain_dive dive; do
  stet build bench/$program.stet -o tmp/$program
  answers=$(timeout 120 tmp/$program)
  test "$answers" = "49428892 sent, 2661 waiting, 568447 dropped, digest 3827649629483276966"
done
