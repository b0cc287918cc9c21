#!/bin/sh
# How a sum compares with an unpack only counts in an optimized build, which a .stet script doesn't
# get. So test/records.stet has no main, and this gives it one and builds it.
set -e
mkdir -p tmp
cat > tmp/time_records.stet <<END
import /test/records

fn main() { records.check_all() }
END
stet build tmp/time_records.stet -o tmp/records
tmp/records
