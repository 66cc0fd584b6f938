#!/bin/sh
# Checks that ten million changes that were once waiting to be saved don't slow a later storm.
set -e
stet build bench/aftermath.stet -o tmp/aftermath
tmp/aftermath
