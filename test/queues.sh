#!/bin/sh
# Drains queues of four million files, and checks their listings and what they cost.
set -e
stet build bench/queues.stet -o tmp/queues
tmp/queues
