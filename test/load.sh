#!/bin/sh
# Runs the benchmark, which checks its own counts. It takes a few seconds. A scheduler that searched
# its million idle queues would take hours, and be stopped.
set -e
stet build bench/main.stet -o tmp/bench
timeout 120 tmp/bench
