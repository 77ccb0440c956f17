#!/bin/sh
set -e
folder=$(mktemp -d)
trap 'rm -r "$folder"' EXIT
stet build tests/long_phrases.stet -o "$folder/long_phrases"
"$folder/long_phrases"
