// The output stays close to the plain version's when the room changes after the opening is over.

import /tests/helpers/report { exit_code }
import /tests/helpers/starting_over { all_agree, compare }

fn main() -> u8 {
  verdicts = List.filled_by(200, seed => compare(seed, 8000, 64, change: 6))
    + List.filled_by(12, seed => compare(seed, 11_025, 320, change: 6))
    + List.filled_by(12, seed => compare(seed, 44_100, 128, change: 6))
    + [0, 20, 28, 32].map(seed => compare(seed, 192_000, 64, change: 6))

  exit_code([all_agree(verdicts, :starts_over_later)])
}
