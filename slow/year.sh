#!/bin/bash
# Runs a year of 2,000 nightly jobs through the built server: slow/year.sh PROGRAM
set -e
program=$(realpath "$1")
bank=$(realpath "$(dirname "$0")/../test/bank.py")
folder=$(mktemp -d)
trap 'rm -rf "$folder"' EXIT
cd "$folder"
PROGRAM=$program PORT=${PORT:-7407} "$bank" 500 367
