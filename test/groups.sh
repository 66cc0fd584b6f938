#!/bin/sh
# Checks what groups cost beside single calls, and cuts the power on jobs and on a million steps.
set -e
stet build bench/groups.stet -o tmp/groups
tmp/groups
