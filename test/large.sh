#!/bin/sh
# Runs the built benchmark, which checks the changes of windows with a million devices, and with
# serial numbers of the greatest size that can be configured.
set -e
stet build bench/main.stet -o tmp/bench
tmp/bench
