#!/bin/sh
set -e
folder=$(mktemp -d)
trap 'rm -r "$folder"' EXIT
stet build tests/drawn_searches.stet -o "$folder/drawn_searches"
"$folder/drawn_searches" speakers
