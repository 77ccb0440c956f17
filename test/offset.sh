#!/bin/sh
set -e
folder=$(mktemp -d)
trap 'rm -r "$folder"' EXIT
stet build tests/offset.stet -o "$folder/offset"
"$folder/offset"
