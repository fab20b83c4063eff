// Where things stand in the throne room, which is tall on a desk and wide on a phone.
import ./pen { Frame }

// The least width and height that the room needs with its balconies in tiers, and in a row.
const tiered_room = (320.0, 520.0)
const long_room = (580.0, 340.0)

// From the throne's footplate to the tip of its back.
const throne_size = 150.0

// The drawing's x is 0 under the throne, and its y is 0 at the ceiling.
pub data Layout {
  scale: F64,
  width: F64,
  height: F64,
  waterline: F64,
  notch: F64,
  seats: Int,
  is_tiered: Bool,
}

pub fn Layout.new(frame: Frame, seats: Int) -> Layout {
  is_tiered = scale_to_fit(tiered_room, frame) >= scale_to_fit(long_room, frame)
  scale = scale_to_fit(if is_tiered { tiered_room } else { long_room }, frame)
  height = frame.height / scale
  waterline = height * 0.86
  notch = (waterline - throne_size) / F64(max(seats, 1))
  Layout { scale, width: frame.width / scale, height, waterline, notch, seats, is_tiered }
}

fn scale_to_fit(room: (F64, F64), frame: Frame) -> F64 {
  max(0.01, min(frame.width / room.0, frame.height / room.1))
}

// At no notches the footplate is under water, and at one it's clear of it.
pub fn Layout.footplate_y(self, notches: F64) -> F64 {
  @waterline + min(32.0, @notch * 0.7) - notches * @notch
}

// The gauge's pointer is fixed to the throne's arm.
pub fn Layout.gauge_y(self, notches: F64) -> F64 { @footplate_y(notches) - 56.0 }

// The courtiers sit on alternate sides of the throne.
pub fn Layout.balcony(self, seat: Int) -> (F64, F64) {
  side = if seat % 2 == 0 { 1.0 } else { -1.0 }
  if not @is_tiered {
    gap = min(110.0, (@width / 2.0 - 160.0) / 2.0)
    return (side * (126.0 + F64(seat / 2) * gap), @waterline - 150.0 + F64(seat / 2 % 2) * 55.0)
  }

  (side * min(@width / 2.0 - 34.0, 140.0), 66.0 + (@waterline - 150.0) * F64(seat) / 5.0)
}
