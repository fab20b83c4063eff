// How the throne travels to the height that the rules have given it.

const stiffness = 110.0
const damping = 15.0

pub data Motion { notches: F64, speed: F64 = 0.0, clock: F64 = 0.0 }

// The throne is on a spring, and ends exactly on its notch.
pub fn Motion.advance(edit self, seconds: F64, height: Int) {
  @clock += seconds
  gap = F64(height) - @notches
  if gap.abs() < 0.002 and @speed.abs() < 0.02 { return @settle(height) }
  @speed += (gap * stiffness - @speed * damping) * seconds
  @notches += @speed * seconds
}

pub fn Motion.settle(edit self, height: Int) {
  @notches = F64(height)
  @speed = 0.0
}

// A bump shows that a decree was heard, even if the height stays the same.
pub fn Motion.bump(edit self) { @speed = -1.6 }
