#!/bin/sh
# Runs the built benchmark, which checks the changes of windows with a million devices, and with
# serial numbers of the greatest size that can be configured.
#
# It takes a few seconds. If lookups went beyond their own bucket, the million would take hours.
set -e
stet build bench/main.stet -o tmp/bench
timeout 120 tmp/bench
