#!/bin/sh
set -e
folder=$(mktemp -d)
trap 'rm -r "$folder"' EXIT
stet build tests/drawn_openings.stet -o "$folder/drawn_openings"
"$folder/drawn_openings"
