// An arch that's 20 wide, whose top is at (10, -10).
const arch = Outline {
  start: Spot { x: 0.0, y: 0.0 },
  sides: [
    :curve(Spot { x: 10.0, y: -20.0 }, Spot { x: 20.0, y: 0.0 }),
    :line(Spot { x: 0.0, y: 0.0 }),
  ],
}

fn is_on_arch(x: F64, y: F64, margin: F64) -> Bool {
  is_on_polygon(arch.corners(), Spot { x, y }, margin)
}

test is_on_arch {
  10.0, -9.9, 0.0  => true
  10.0, -10.1, 0.0 => false
  10.0, -11.9, 2.0 => true
  10.0, -12.1, 2.0 => false
  21.4, 1.4, 2.0   => true
  21.5, 1.5, 2.0   => false
  -5.0, 0.0, 2.0   => false
  -5.0, -10.0, 2.0 => false
}
