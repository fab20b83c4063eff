// Where things stand in the throne room, which is tall on a desk and wide on a phone.
import ./pen { Frame }

const least_width = 320.0
const least_height = 340.0

// From the throne's footplate to the tip of its back.
const throne_size = 150.0

// The drawing's x is 0 under the throne, and its y is 0 at the ceiling.
pub data Layout { scale: F64, width: F64, height: F64, waterline: F64, notch: F64, seats: Int }

pub fn Layout.new(frame: Frame, seats: Int) -> Layout {
  scale = max(0.01, min(frame.width / least_width, frame.height / least_height))
  height = frame.height / scale
  waterline = height * 0.86
  notch = (waterline - throne_size) / F64(max(seats, 1))
  Layout { scale, width: frame.width / scale, height, waterline, notch, seats }
}

// At no notches the footplate is under water, and at one it's clear of it.
pub fn Layout.footplate_y(self, notches: F64) -> F64 {
  @waterline + min(32.0, @notch * 0.7) - notches * @notch
}

// The gauge's pointer is fixed to the throne's arm.
pub fn Layout.gauge_y(self, notches: F64) -> F64 { @footplate_y(notches) - 56.0 }

// The courtiers sit on alternate sides, in a row if the room is wide and otherwise in tiers.
pub fn Layout.balcony(self, seat: Int) -> (F64, F64) {
  side = if seat % 2 == 0 { 1.0 } else { -1.0 }
  if @width > 560.0 {
    gap = min(110.0, (@width / 2.0 - 160.0) / 2.0)
    return (side * (126.0 + F64(seat / 2) * gap), @waterline - 150.0 + F64(seat / 2 % 2) * 55.0)
  }

  (side * min(@width / 2.0 - 34.0, 140.0), 66.0 + (@waterline - 150.0) * F64(seat) / 5.0)
}
