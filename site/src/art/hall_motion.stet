// How the throne travels to the height that the rules have given it.

const stiffness = 110.0
const damping = 15.0

const seconds_to_fall = 1.1

// `fall` goes from 0 to 1 as a monarch who has lost is thrown from the throne into the moat.
pub data Motion { notches: F64, speed: F64 = 0.0, fall: F64 = 0.0, clock: F64 = 0.0 }

// The throne is on a spring, and ends exactly on its notch.
pub fn Motion.advance(edit self, seconds: F64, height: Int, is_deposed: Bool) {
  @clock += seconds
  @fall = if is_deposed { min(@fall + seconds / seconds_to_fall, 1.0) } else { 0.0 }
  gap = F64(height) - @notches
  @speed += (gap * stiffness - @speed * damping) * seconds
  @notches += @speed * seconds
  if gap.abs() < 0.002 and @speed.abs() < 0.02 {
    @notches = F64(height)
    @speed = 0.0
  }
}

pub fn at_rest(height: Int, is_deposed: Bool) -> Motion {
  Motion { notches: F64(height), fall: if is_deposed { 1.0 } else { 0.0 } }
}

// A bump shows that a decree was heard, even if the height stays the same.
pub fn Motion.bump(edit self) { @speed = -1.6 }
