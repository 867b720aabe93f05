// Where a chain's storms tend to go. The past century, the sample years and the seasons that are
// played all come from the same climate, so the first two are a fair guide to the third.
import math { pi }
import random { Rng }
import ./names
import ./point { Point }
import ./storm { Storm, Track }

const track_legs = 14

// A track runs this far to each side of the chain, so a storm begins and ends out of sight.
const track_reach = 1050.0

// Tracks cross a line that runs along the chain and well past both of its ends.
const gate_start = Point { x: -250.0, y: 1450.0 }
const gate_end = Point { x: 1550.0, y: -250.0 }

// Many storms follow the `alley`, which is a fraction of the way along that line.
pub type Climate { alley: F64, heading: F64 }

pub fn Climate.new(edit rng: Rng) -> Climate {
  Climate { alley: 0.3 + 0.45 * rng.float(), heading: pi + 0.45 + 0.3 * rng.float() }
}

// One year's storms, in the order that they come. There's always at least one.
pub fn Climate.year(self, edit rng: Rng) -> List<Storm> {
  var storms = List<Storm>()
  for choices in names.storms {
    storms.push(@storm(choices[rng.below(choices.size)], edit rng))
    if rng.chance(0.33) { break }
  }

  storms
}

fn Climate.storm(self, name: Str, edit rng: Rng) -> Storm {
  // The lesser of two rolls makes the strongest storms the rarest.
  peak_wind = 55 + min(rng.below(130), rng.below(130))
  Storm { name, track: @track(edit rng), peak_wind, eye_radius: rng.between(20, 44) }
}

fn Climate.track(self, edit rng: Rng) -> Track {
  along_gate = if rng.chance(0.25) { @alley + 0.08 * wobble(edit rng) } else { rng.float() }
  crossing = gate_start.part_way_to(gate_end, along_gate)
  forward = Point.toward(@heading + 0.55 * wobble(edit rng))

  // Most storms bend to their right as they go, as they do north of the equator.
  bend = 130.0 + 260.0 * wobble(edit rng)
  List.filled_by(track_legs + 1, i => {
    t = 2.0 * F64(i) / F64(track_legs) - 1.0
    crossing + forward * (t * track_reach) + forward.turned_right() * (t * t * bend)
  })
}

// A number between -1 and 1, which is most often near 0.
fn wobble(edit rng: Rng) -> F64 { rng.float() + rng.float() - 1.0 }

test "a year has one to five storms, named in the order of the alphabet" (seed: u32) {
  var rng = random.new(seed)
  storms = Climate(edit rng).year(edit rng)
  expect 1 <= storms.size <= 5
  expect "ABCDE".starts_with(storms.map(storm => Text(storm.name.first_bytes(1))).join(""))
  expect storms.all(storm => 55 <= storm.peak_wind < 185)
}

test "more storms pass along the alley than beside it" {
  var rng = random.new(1)
  climate = Climate { alley: 0.35, heading: pi + 0.6 }
  storms = List.filled_by(500, _ => climate.storm("Ada", edit rng))
  (inside, outside) =
    (gate_start.part_way_to(gate_end, 0.35), gate_start.part_way_to(gate_end, 0.65))
  expect storms.count(storm => storm.worst_wind(inside) == storm.peak_wind)
    > 2 * storms.count(storm => storm.worst_wind(outside) == storm.peak_wind)
}
