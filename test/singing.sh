#!/bin/sh
set -e
folder=$(mktemp -d)
trap 'rm -r "$folder"' EXIT
stet build tests/singing.stet -o "$folder/singing"
"$folder/singing"
