// Whether a new line can be built among the stops that are there, and why not.
import ./city { Place }
import ./ground
import ./site { Site }
import ./stop { Stop }

const most_lines_at_a_place = 3

// The cosine of the sharpest turn that a line can take at a station, which is about 115 degrees.
const sharpest_turn: F32 = -0.42

// A fourth line at a place is `too_many_lines`. There's `no_ground` once the whole map is built up.
pub type Refusal =
  | too_short
  | no_colors_left
  | visited(Place)
  | too_sharp(Place)
  | too_many_lines(Place)
  | no_ground

// A site for each platform of a line through these places, unless it's refused.
pub fn sites_for(places: [Place], built: [Stop]) -> List<Site> {
  if places.size < 2 { fail Refusal.too_short }
  for index, place in places {
    if places[..index].has(place) { fail Refusal.visited(place) }
    if turns_too_sharply(places, index) { fail Refusal.too_sharp(place) }
    if is_full(place, built) { fail Refusal.too_many_lines(place) }
  }

  ground.find_sites(places, built.map(stop => stop.site)) else fail Refusal.no_ground
}

pub fn is_full(place: Place, built: [Stop]) -> Bool {
  built.count(stop => stop.place == place) >= most_lines_at_a_place
}

fn turns_too_sharply(places: [Place], index: Int) -> Bool {
  if index == 0 or index == places.size - 1 { return false }
  arriving = (places[index].center() - places[index - 1].center()).normalize_or_zero()
  leaving = (places[index + 1].center() - places[index].center()).normalize_or_zero()
  arriving.dot(leaving) < sharpest_turn
}
