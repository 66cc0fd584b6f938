#!/bin/sh
# Runs each of the benchmark's storms on two million files. It checks their listings and their wear.
set -e
stet build bench/main.stet -o tmp/storms
tmp/storms 2000000

# The mixed storm checks each lookup itself. Its digest of the listings is the first version's.
stet build bench/markers.stet -o tmp/markers
answer=$(tmp/markers 2500000)
[ "$answer" = "439550 files were drained, and the answers' digest is 7d454708fa391344" ]
