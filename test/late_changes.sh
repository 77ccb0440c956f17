#!/bin/sh
set -e
folder=$(mktemp -d)
trap 'rm -r "$folder"' EXIT
stet build tests/long_takes.stet -o "$folder/long_takes"
"$folder/long_takes" late
