#!/bin/sh
# The same as test/arrivals.sh, but one file at a time. Run it from the project's top.
set -e
stet build bench/arrivals.stet -o tmp/arrivals
tmp/arrivals 1
