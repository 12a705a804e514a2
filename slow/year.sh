#!/bin/bash
# Runs a year of 2,000 nightly jobs through the built server, for two banks: slow/year.sh PROGRAM
set -e
program=$(realpath "$1")
scripts=$(realpath "$(dirname "$0")/../test")
folder=$(mktemp -d)
trap 'rm -rf "$folder"' EXIT
mkdir "$folder/bank" "$folder/chains"
export PROGRAM=$program PORT=${PORT:-7407}
(cd "$folder/bank" && "$scripts/bank.py" 500 367)
(cd "$folder/chains" && "$scripts/chains.py" 40 365)
