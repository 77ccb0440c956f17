#!/bin/sh
# Both filters have to predict and nudge with the widest vectors that a processor has, and the
# search has to transform with them. This reads the machine code and times nothing, so it doesn't
# matter how busy this machine is, or what it can run.
set -e
if [ "$(uname -m)" != x86_64 ]; then
  echo "it can only read code for x86-64" > "${SKIP_FILE:-/dev/stderr}"
  exit 0
fi

folder=$(mktemp -d)
trap 'rm -r "$folder"' EXIT

# The benchmark takes its settings from its arguments, so it has the code for every delay.
stet build bench/main.stet -o "$folder/bench"
for function in clean_groups Cleaner.clean_samples Whitener.whiten Correlation.update; do
  stet asm "$function" "$folder/bench" -v > "$folder/$function"
done

status=0

# In each copy of FUNCTION, the line of FILE that has TEXT has to multiply whole vectors, and nothing
# narrower. The AVX2 copy puts a tile's instructions down to the line that calls `pass_tile`.
check() {
  job=$1 function=$2 file=$3 text=$4
  lines=$(grep -HnF -e "$text" -e '@pass_tile<' "$file" | cut -d: -f1,2 | tr '\n' ' ')
  for copy in AVX-512:zmm AVX2:ymm; do
    awk -v job="$job" -v lines="$lines" -v copy="${copy%:*}" -v register="${copy#*:}" '
      /^[^ ].* copy$/ { is_wanted = $(NF - 1) == copy }
      /^Gone since/ { is_wanted = 0 }

      # An instruction with no source beside it comes from the same line as the one before.
      match($0, /[a-z_]+\.stet:[0-9]+/) { source = substr($0, RSTART, RLENGTH) }
      is_wanted && index(lines, source " ") && /^ +(L[0-9]+: )?v(fmadd[0-9]+|mul)[ps]s / {
        if ($0 ~ "ps " register) { wide++ } else { narrow++ }
      }

      END {
        printf "%s, with %s: %d whole vectors and %d narrower\n", job, copy, wide, narrow
        exit !(wide > 0 && narrow == 0)
      }
    ' "$folder/$function" || status=1
  done
}

check "predicting by groups" clean_groups group_filter.stet 'sums[i][k] ='
check "nudging by groups" clean_groups group_filter.stet 'tile[r][k] ='
check "predicting part of a group" Cleaner.clean_samples group_filter.stet 'sums[i][k] ='
check "nudging part of a group" Cleaner.clean_samples group_filter.stet 'tile[r][k] ='
check "predicting by samples" Cleaner.clean_samples sample_filter.stet 'sums[r][k] ='
check "nudging by samples" Cleaner.clean_samples sample_filter.stet 'row[k] ='
check "transforming a frame" Whitener.whiten fourier.stet '.add_product('
check "transforming the scores" Correlation.update fourier.stet '.add_product('
exit $status
