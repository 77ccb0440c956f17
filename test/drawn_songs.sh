#!/bin/sh
set -e
folder=$(mktemp -d)
trap 'rm -r "$folder"' EXIT
stet build tests/drawn_songs.stet -o "$folder/drawn_songs"
"$folder/drawn_songs"
