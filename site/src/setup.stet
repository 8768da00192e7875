// What's chosen before a winter begins. Its storms and its pupils' requests all follow from this.
import ./weather { Severity }

pub table DriveSize | megabytes: Size {
  small             | 64
  medium            | 112
  large             | 192
}

pub const seed_count = 1_000_000

pub type Seed = Int where 0 <= it < seed_count
pub data Setup { seed: Seed, severity: Severity = :hard, drives: DriveSize = :medium }

// This winter opens with a storm on the north pass, and a bus heading into it.
pub const first_setup = Setup { seed: 301 }
