#!/bin/sh
set -e
folder=$(mktemp -d)
trap 'rm -r "$folder"' EXIT
stet build tests/drawn_settings.stet -o "$folder/drawn_settings"
"$folder/drawn_settings"
