#!/bin/sh
# A .stet script isn't optimized, and how a sum compares with an unpack only counts in a build.
set -e
stet build bench/records.stet -o tmp/records
tmp/records
