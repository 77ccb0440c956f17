#!/bin/sh
set -e
folder=$(mktemp -d)
trap 'rm -r "$folder"' EXIT
stet build tests/dull_cases.stet -o "$folder/dull_cases"
"$folder/dull_cases"
