// How much a focal length takes in, which depends on the camera. It plays no part in a match.
import ./lens { FocalLength }

pub table Sensor | label: Str   | width_mm: F64 {
  super_16       | "Super 16"   | 12.52
  super_35       | "Super 35"   | 24.89
  full_frame     | "Full frame" | 36.0
  large_65       | "65 mm"      | 54.12
}

// The horizontal angle of view of a spherical lens, to the nearest degree.
pub fn Sensor.angle_of_view(self, length: FocalLength) -> Int {
  length_mm = F64(length.units) / 10.0
  radians = 2.0 * (@width_mm / (2.0 * length_mm)).atan()
  radians.to_degrees().round().to_int_clamped(0, 180)
}

expect Sensor.full_frame.angle_of_view(18) == 90
expect Sensor.full_frame.angle_of_view(50) == 40
expect Sensor.super_35.angle_of_view(50) == 28
expect Sensor.super_16.angle_of_view(9.5) == 67
