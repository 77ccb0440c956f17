#!/bin/sh
set -e
folder=$(mktemp -d)
trap 'rm -r "$folder"' EXIT
stet build tests/finding_limits.stet -o "$folder/finding_limits"
"$folder/finding_limits"
