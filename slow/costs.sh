#!/bin/bash
# Measures the built server on histories that are hard to answer cheaply: slow/costs.sh PROGRAM
set -e
program=$(realpath "$1")
scripts=$(realpath "$(dirname "$0")/../test")
folder=$(mktemp -d)
trap 'rm -rf "$folder"' EXIT
cd "$folder"
export PROGRAM=$program PORT=${PORT:-7407}
"$scripts/locks.py" 150 366
"$scripts/locks.py" 400 366
"$scripts/locks.py" 2000 14
