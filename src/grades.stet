// The grade scale, and its bands.
import json { Json }

// A bouldering grade on the V scale, so 4 is V4.
pub type Grade = Int where 0 <= it <= 17

pub table Band | easiest: Grade | hardest: Grade {
  beginner     | 0              | 2
  intermediate | 3              | 5
  advanced     | 6              | 8
  expert       | 9              | 17
}

pub Band is Json

pub fn band_of(grade: Grade) -> Band {
  // A grade is in the one band whose range the API shows it in.
  claim every band: Band { (band == result) == (band.easiest <= grade <= band.hardest) }

  match grade {
    0..=2 => :beginner
    3..=5 => :intermediate
    6..=8 => :advanced
    else => :expert
  }
}
