#!/bin/sh
# Runs test/busy_filing.py with ten times the sales. Run it from the project's top, after
# `stet build`.
set -e
data=$(mktemp -d)
trap 'rm -rf "$data"' EXIT
unset DATABASE_URL
DATA=$data PORT=${PORT:-18400} PROGRAM=$PWD/tmp/main kit/bin/with-database test/busy_filing.py 200000
