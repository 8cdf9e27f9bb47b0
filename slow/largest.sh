#!/bin/sh
# Runs 131,071 patterns, the most that can be accepted. Set PROGRAM to the program's absolute path.
set -eu
script="$(cd "$(dirname "$0")/../test" && pwd)/large.sh"
folder=$(mktemp -d)
trap 'rm -r "$folder"' EXIT
cd "$folder"
LONGEST=16 "$script"
