#!/bin/sh
set -e
folder=$(mktemp -d)
trap 'rm -r "$folder"' EXIT
stet build tests/learning_cases.stet -o "$folder/learning_cases"
"$folder/learning_cases"
