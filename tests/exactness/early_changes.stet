// The output stays close to the plain version's when the room changes just in time for what came
// before to count as an opening.

import /tests/helpers/report { exit_code }
import /tests/helpers/starting_over { all_agree, compare }

// These drifted furthest of the first 2,000.
const hardest_seeds = [282, 324, 672, 845, 1082, 1198, 1358, 1594, 1690, 1984]

fn main() -> u8 {
  verdicts = List.filled_by(200, seed => compare(seed, 8000, 64))
    + hardest_seeds.map(seed => compare(seed, 8000, 64))
    + List.filled_by(12, seed => compare(seed, 11_025, 320))
    + List.filled_by(12, seed => compare(seed, 44_100, 128))
    + List.filled_by(4, seed => compare(seed, 192_000, 64))
    // With no hiss, these are cleaned until nothing but rounding is left.
    + [16, 20, 28, 32, 33].map(seed => compare(seed, 192_000, 64))

  exit_code([all_agree(verdicts, :starts_over_at_once)])
}
