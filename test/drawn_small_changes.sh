#!/bin/sh
set -e
folder=$(mktemp -d)
trap 'rm -r "$folder"' EXIT
stet build tests/drawn_sessions.stet -o "$folder/drawn_sessions"
"$folder/drawn_sessions" small
