#!/bin/sh
# Drains four million files, 16 at a time, while a second queue in their folder is getting jobs.
set -e
stet build bench/arrivals.stet -o tmp/arrivals
tmp/arrivals 16
