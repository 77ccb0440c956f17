#!/bin/sh
set -e
folder=$(mktemp -d)
trap 'rm -r "$folder"' EXIT
stet build tests/whole_song.stet -o "$folder/whole_song"
"$folder/whole_song"
