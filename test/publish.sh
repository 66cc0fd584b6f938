#!/bin/sh
# Publishes a million results by replace, singly and in one group, with the largest entries too.
set -e
stet build bench/publish.stet -o tmp/publish
tmp/publish
