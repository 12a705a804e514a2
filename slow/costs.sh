#!/bin/bash
# Measures the built server on histories that are hard to answer cheaply: slow/costs.sh PROGRAM
set -e
program=$(realpath "$1")
top=$(realpath "$(dirname "$0")/..")
folder=$(mktemp -d)
trap 'rm -rf "$folder"' EXIT
cd "$folder"
export PROGRAM=$program PORT=${PORT:-7407}
"$top/test/locks.py" 150 366
"$top/test/locks.py" 400 366
"$top/test/locks.py" 2000 14
"$top/slow/long_run.py" 1000000
"$top/slow/long_run.py" 2000000
