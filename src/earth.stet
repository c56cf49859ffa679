// Places and directions on the Earth.
import bytes { Bytes }

// Near a pole, neighbouring lookouts disagree about which way north is.
pub type Latitude = F64 where -80.0 <= it <= 80.0
pub type Longitude = F64 where -180.0 <= it <= 180.0
pub data Position { latitude: Latitude, longitude: Longitude }

pub Position is Bytes

pub Position is Shown {
  fn text(self) -> Text { "{@latitude.to_fixed(5)} {@longitude.to_fixed(5)}" }
}

pub type Degrees = Decimal(2)

// Clockwise from true north.
pub type Bearing = Degrees where 0 <= it < 360

// Takes whole turns off an angle, or adds them.
pub fn bearing_of(angle: Degrees) -> Bearing { Degrees.units(angle.units.floor_mod(36_000)) }

expect bearing_of(360) == 0 and bearing_of(-0.5) == 359.5 and bearing_of(371) == 11
