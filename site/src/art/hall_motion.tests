test "the throne comes to rest exactly on its notch, at any frame rate" {
  (from, to) = (each(0, 1, 6), each(0, 1, 6))
  frames = each(20, 60, 240)
  var motion = Motion { notches: F64(from) }
  motion.bump()
  for _ in 0..frames * 2 { motion.advance(1.0 / F64(frames), to, false) }
  expect motion.notches == F64(to) and motion.speed == 0.0
}
