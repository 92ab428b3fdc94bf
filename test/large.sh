#!/bin/sh
# Runs the built benchmark, which checks the changes of windows with a million devices, and with
# serial numbers of the greatest size that can be configured, with holding and replugs off and on.
#
# It takes a few seconds. If lookups went beyond their own bucket, the million would take hours.
# If closing swept the whole table, the windows of one device would take many minutes.
set -e
stet build bench/main.stet -o tmp/bench
timeout 120 tmp/bench
