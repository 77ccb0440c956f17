#!/bin/sh
# README.md's example prints what README.md says that it does.
set -e
mkdir -p tmp
folder=$(mktemp -d tmp/readme_XXXXXX)
trap 'rm -r "$folder"' EXIT

fenced() { sed -n '/^```'"$1"'$/,/^```$/p' README.md | sed '1d;$d'; }

# Inside this project, the package has no scope.
fenced stet | sed 's|^import audio/|import |' > "$folder/example.stet"
stet build "$folder/example.stet" -o "$folder/example"
"$folder/example" > "$folder/printed"
fenced text | diff - "$folder/printed"
