#!/bin/sh
set -e
folder=$(mktemp -d)
trap 'rm -r "$folder"' EXIT
stet build tests/finding_cases.stet -o "$folder/finding_cases"
"$folder/finding_cases"
