#!/bin/sh
# Runs a script that's too slow for the gate, on an empty database. Run both of these from the
# project's top, after `stet build`. The second takes about 20 minutes.
#
#     slow/run.sh test/busy_filing.py 200000
#     slow/run.sh slow/two_million.py
set -e
script=${1:?name the script to run}
shift
data=$(mktemp -d)
trap 'rm -rf "$data"' EXIT
unset DATABASE_URL
DATA=$data PORT=${PORT:-18400} PROGRAM=$PWD/tmp/main PYTHONPATH=test kit/bin/with-database python3 "$script" "$@"
