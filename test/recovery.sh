#!/bin/sh
set -e
folder=$(mktemp -d)
trap 'rm -r "$folder"' EXIT
stet build tests/recovery.stet -o "$folder/recovery"
"$folder/recovery"
