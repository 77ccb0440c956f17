#!/bin/sh
# The demo prints the delay and each stretch's gain, and refuses a second argument.
set -e
folder=$(mktemp -d)
trap 'rm -r "$folder"' EXIT
stet build demo/main.stet -o "$folder/demo"

# The last line has the time that it took.
"$folder/demo" > "$folder/printed"
sed '$d' "$folder/printed" > "$folder/report"
diff - "$folder/report" <<END
played 2400 samples late, and the delay in use is 2406 samples
0 to 20 s: the leak is down 11.2 dB
20 to 40 s: the leak is down 16.8 dB
40 to 60 s: the leak is down 16.7 dB
60 to 80 s: the leak is down 17.0 dB
80 to 100 s: the leak is down 17.1 dB
100 to 120 s: the leak is down 17.0 dB
120 to 140 s: the leak is down 17.1 dB
140 to 160 s: the leak is down 17.4 dB
160 to 180 s: the leak is down 17.1 dB
END

status=0
"$folder/demo" one two 2> "$folder/usage" || status=$?
echo "usage: demo [FOLDER]" | diff - "$folder/usage"
echo "with two arguments, it exits with $status"
[ "$status" = 2 ]
