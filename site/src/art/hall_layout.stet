// Where things stand in the throne room, which is tall on a desk and wide on a phone.
import ./pen { Frame }

const least_width = 300.0
const least_height = 340.0

// From the throne's footplate to the tip of its back.
const throne_size = 150.0

// The drawing's x is 0 under the throne, and its y is 0 at the ceiling.
pub data Layout { scale: F64, width: F64, height: F64, waterline: F64, notch: F64, seats: Int }

pub fn Layout.new(frame: Frame, seats: Int) -> Layout {
  scale = max(0.01, min(frame.width / least_width, frame.height / least_height))
  height = frame.height / scale
  waterline = height * 0.86
  notch = (waterline - throne_size) / F64(max(seats, 1))
  Layout { scale, width: frame.width / scale, height, waterline, notch, seats }
}

// At no notches the footplate is under water, and at one it's clear of it.
pub fn Layout.footplate_y(self, notches: F64) -> F64 {
  @waterline + min(32.0, @notch * 0.7) - notches * @notch
}

// The gauge's pointer is fixed to the throne's arm.
pub fn Layout.gauge_y(self, notches: F64) -> F64 { @footplate_y(notches) - 56.0 }

pub fn Layout.is_wide(self) -> Bool { @width > 520.0 }
