#!/bin/sh
# Runs slow/two_million.py, which takes about 20 minutes. Run it from the project's top, after `stet build`.
set -e
data=$(mktemp -d)
trap 'rm -rf "$data"' EXIT
unset DATABASE_URL
DATA=$data PORT=${PORT:-18400} PROGRAM=$PWD/tmp/main PYTHONPATH=test kit/bin/with-database python3 slow/two_million.py
