#!/bin/sh
# Checks README.md's table of wear, which has large records and full volumes.
set -e
stet build bench/wear.stet -o tmp/wear
tmp/wear
