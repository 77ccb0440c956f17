#!/bin/sh
set -e
folder=$(mktemp -d)
trap 'rm -r "$folder"' EXIT
stet build tests/retake_cases.stet -o "$folder/retake_cases"
"$folder/retake_cases"
