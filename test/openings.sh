#!/bin/sh
set -e
folder=$(mktemp -d)
trap 'rm -r "$folder"' EXIT
stet build tests/openings.stet -o "$folder/openings"
"$folder/openings"
