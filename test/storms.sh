#!/bin/sh
# Runs each of the benchmark's storms on two million files. It checks their listings and their wear.
set -e
stet build bench/main.stet -o tmp/storms
tmp/storms 2000000
