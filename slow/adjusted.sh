#!/bin/sh
# Runs test/compiled.py with 40 more random sets, which have conditions and adjustments. Set PROGRAM
# to the program's absolute path.
set -eu
script="$(cd "$(dirname "$0")/../test" && pwd)/compiled.py"
folder=$(mktemp -d)
trap 'rm -r "$folder"' EXIT
cd "$folder"
ADJUSTED_SETS=40 SKIP_FILE=/dev/stderr "$script"
