#!/bin/sh
# Runs the benchmark, which checks its own counts. It takes a few seconds. A scheduler that searched
# its million idle queues would take hours, and be stopped.
set -e
stet build bench/main.stet -o tmp/bench
timeout 120 tmp/bench

# So would one that searched its idle queues, or the messages that stay, to set the time or an age
# limit.
stet build bench/clock.stet -o tmp/clock
timeout 120 tmp/clock

# The long dive has to give the recorded answers, both on a plain model and on the real scheduler,
# without age limits and with them.
recorded="49427764 sent, 2579 waiting, 569657 dropped, digest 7424143455716645138
46834178 sent, 745 waiting, 3165077 dropped, digest 2027492712789342311
3115471 expired"
for program in plain_dive dive dated_dive; do
  stet build bench/$program.stet -o tmp/$program
done
answers=$(timeout 120 tmp/plain_dive)
test "$answers" = "$recorded"
answers=$(timeout 120 tmp/dive && timeout 120 tmp/dated_dive)
test "$answers" = "$recorded"
