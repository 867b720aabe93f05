// A storm is a calm eye inside a ring of its strongest wind, which moves along a track.
import ./point { Point }

pub type Mph = Int where 0 <= it <= 250

pub type Track = List<Point> where it.size >= 2

// The ring begins at the edge of the eye, and is this thick.
pub const ring_width = 26

pub const calm_wind = 10

pub data Storm { name: Text, track: Track, peak_wind: Mph, eye_radius: Size }

pub fn Storm.ring_radius(self) -> Int { @eye_radius + ring_width }

// The wind at some distance from the center. Beyond the ring, it falls away.
pub fn Storm.wind_at(self, distance: Int) -> Mph {
  claim if distance < @eye_radius { result <= calm_wind }
  claim if @eye_radius <= distance <= @eye_radius + ring_width { result == @peak_wind }
  claim result <= @peak_wind

  if distance < @eye_radius { return min(calm_wind, @peak_wind) }
  beyond = max(distance - @ring_radius(), 0)
  @peak_wind * halving_distance / (halving_distance + beyond)
}

// This far beyond the ring, the wind is half as strong.
const halving_distance = 110

// Progress runs from 0 at the start of the track to 1 at its end.
pub fn Storm.center_at(self, progress: F64) -> Point {
  leg = @leg_at(progress)
  @track[leg].part_way_to(@track[leg + 1], progress * F64(@track.size - 1) - F64(leg))
}

fn Storm.leg_at(self, progress: F64) -> Int {
  (progress * F64(@track.size - 1)).floor().to_int_clamped(0, @track.size - 2)
}

pub fn Storm.track_until(self, progress: F64) -> List<Point> {
  @track[..@leg_at(progress) + 1] + [@center_at(progress)]
}

// The strongest wind that a place feels while the storm goes by.
pub fn Storm.worst_wind(self, place: Point) -> Mph { @worst_wind_along(@track, place) }

fn Storm.worst_wind_along(self, path: [Point], place: Point) -> Mph {
  var closest = 10_000.0
  for i in 1..path.size {
    closest = min(closest, place.distance_to_segment(path[i - 1], path[i]))
  }

  // The eye is no shelter, since a place can only get there by going through the ring.
  @wind_at(max(closest.to_int_clamped(), @eye_radius))
}

// The progress at which a place first feels its worst wind.
pub fn Storm.worst_moment(self, place: Point) -> F64 {
  claim 0.0 <= result <= 1.0

  worst = @worst_wind(place)
  var early = 0.0, late = 1.0
  for _ in 0..12 {
    invariant 0.0 <= early <= 1.0 and 0.0 <= late <= 1.0

    middle = (early + late) / 2.0
    if @worst_wind_along(@track_until(middle), place) < worst {
      early = middle
    } else {
      late = middle
    }
  }

  late
}

// The Saffir-Simpson scale, with 0 for a tropical storm.
pub table category(wind: Mph) -> Int {
  0..=73    => 0
  74..=95   => 1
  96..=110  => 2
  111..=129 => 3
  130..=156 => 4
  else      => 5
}

pub fn Storm.strength(self) -> Text {
  level = category(@peak_wind)
  if level == 0 { "Tropical storm" } else { "Category {level}" }
}
