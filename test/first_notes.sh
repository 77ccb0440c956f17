#!/bin/sh
set -e
folder=$(mktemp -d)
trap 'rm -r "$folder"' EXIT
stet build tests/first_notes.stet -o "$folder/first_notes"
"$folder/first_notes"
