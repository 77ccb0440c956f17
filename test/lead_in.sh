#!/bin/sh
set -e
folder=$(mktemp -d)
trap 'rm -r "$folder"' EXIT
stet build tests/lead_in.stet -o "$folder/lead_in"
"$folder/lead_in"
