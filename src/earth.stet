// Places and directions on the Earth. The work is done in three dimensions on the WGS 84 ellipsoid,
// so there's no map projection to bend a bearing. Lengths are in metres.
import bytes { Bytes }
import vectors { vec2, vec3, Vec2, Vec3 }

const equator_radius = 6_378_137.0
const axis_ratio_squared = 0.99330562000986  // The polar radius over the equator's, squared.

// Near a pole, neighbouring lookouts disagree about which way north is.
pub type Latitude = F64 where -80.0 <= it <= 80.0
pub type Longitude = F64 where -180.0 <= it <= 180.0
pub data Position { latitude: Latitude, longitude: Longitude }

pub Position is Bytes

pub Position is Shown {
  fn text(self) -> Text { "{@latitude.to_fixed(5)} {@longitude.to_fixed(5)}" }
}

pub type Degrees = Decimal(2)

// Clockwise from true north.
pub type Bearing = Degrees where 0 <= it < 360

// How far magnetic north is to the east of true north.
pub type Declination = Degrees where -180 <= it <= 180

// Takes whole turns off an angle, or adds them.
pub fn bearing_of(angle: Degrees) -> Bearing { Degrees.units(angle.units.floor_mod(36_000)) }

// The angle between two bearings, the short way round.
pub fn angle_between(a: Bearing, b: Bearing) -> Degrees {
  min(bearing_of(a - b), bearing_of(b - a))
}

pub fn radians(angle: Degrees) -> F64 { (F64(angle.units) / 100.0).to_radians() }

// A displacement on level ground, with x to the east and y to the north.
pub type Offset = Vec2<F64>

pub fn step_along(bearing: Bearing, distance: F64) -> Offset {
  vec2(radians(bearing).sin(), radians(bearing).cos()).scale(distance)
}

pub fn bearing_along(offset: Offset) -> Bearing {
  hundredths = (offset.x.atan2(offset.y).to_degrees() * 100.0).round()
  bearing_of(Degrees.units(hundredths.to_int() else panic("an offset is made of numbers")))
}

// A point on the ground, measured from the Earth's centre, and the level directions there.
pub type Place { pub readonly point: Vec3<F64>, east: Vec3<F64>, north: Vec3<F64> }

pub fn Position.place(self) -> Place {
  latitude = @latitude.to_radians()
  longitude = @longitude.to_radians()
  ground_toward(
    vec3(
      latitude.cos() * longitude.cos(),
      latitude.cos() * longitude.sin(),
      latitude.sin() * axis_ratio_squared,
    )
  )
}

// Where a line from the Earth's centre comes out of the ground.
fn ground_toward(line: Vec3<F64>) -> Place {
  from_axis = line.xy().length()
  length = (from_axis * from_axis + line.z * line.z / axis_ratio_squared).sqrt()
  up = vec3(line.x, line.y, line.z / axis_ratio_squared)
  east = vec3(-line.y / from_axis, line.x / from_axis, 0.0)
  north = up.cross(east).scale(1.0 / up.length())
  Place { point: line.scale(equator_radius / length), east, north }
}

pub Place is Shown {
  fn text(self) -> Text {
    latitude = (@point.z / axis_ratio_squared).atan2(@point.xy().length()).to_degrees()
    longitude = @point.y.atan2(@point.x).to_degrees()
    "{latitude.to_fixed(5)} {longitude.to_fixed(5)}"
  }
}

// The part of a vector in space that's level here.
pub fn Place.flatten(self, vector: Vec3<F64>) -> Offset {
  vec2(vector.dot(@east), vector.dot(@north))
}

pub fn Place.in_space(self, offset: Offset) -> Vec3<F64> {
  @east.scale(offset.x) + @north.scale(offset.y)
}

pub fn Place.moved(self, offset: Offset) -> Place { ground_toward(@point + @in_space(offset)) }

pub fn Place.distance_to(self, other: Place) -> F64 { (other.point - @point).length() }

pub fn Place.bearing_to(self, other: Place) -> Bearing {
  bearing_along(@flatten(other.point - @point))
}
