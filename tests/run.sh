#!/bin/sh
# Builds a program and runs it, from the project's top: tests/run.sh FILE [ARGUMENT...]
#
# Each script in test/ runs one test program this way. They clean hours of audio, so they have to be
# optimized, which a .stet file in test/ wouldn't be.
set -e
folder=$(mktemp -d)
trap 'rm -r "$folder"' EXIT
stet build "$1" -o "$folder/program"
shift
"$folder/program" "$@"
