// Finding free ground for a new line's platforms.
import shading { Vec2, vec2 }
import ./city { Place, map_center, map_size }
import ./site { Site }
import ./sizes { platform_length }

const search_step: F32 = 10
const whole_map_steps = (map_size.max_abs_component() / search_step).to_int_clamped()

// How many steps from its place a platform may be, across the map and down it.
table Reach | steps: Int {
  near      | 8
  anywhere  | whole_map_steps
}

// A platform's center stays this far inside the map, so that all of it can be seen.
const edge_margin: F32 = 60

// Platforms that are closer than this make for a cramped curve between them.
const roomy_gap: F32 = 165

// The cosine of the most that a track should swing between a platform and the way to the next,
// which is about 110 degrees.
const widest_swing: F32 = -0.34

// A site at each of a line's places, clear of each other and of those that are `taken`. It only
// looks all over the map if they can't all be near their places.
pub fn find_sites(places: [Place], taken: [Site]) -> List<Site>? {
  fit(places, taken, :near) else fit(places, taken, :anywhere)
}

// The first try aims each platform at the middle of the next place, and the second at where that
// place's platform turned out to fit.
fn fit(places: [Place], taken: [Site], reach: Reach) -> List<Site>? {
  first_try = try lay_out(places, places.map(place => place.center()), taken, reach)
  lay_out(places, first_try.map(found => found.center), taken, reach)
}

fn lay_out(places: [Place], aims: [Vec2], taken: [Site], reach: Reach) -> List<Site>? {
  var sites: List<Site> = taken, previous: Site? = none
  for index, place in places {
    previous = find_site(place.center(), previous, aims.get(index + 1), sites, reach)
    sites.push(try previous)
  }

  sites[taken.size..]
}

// The best free site within reach of `wanted`, for a line that comes from one platform and goes on
// to a point. A terminus lacks one of the two.
fn find_site(wanted: Vec2, previous: Site?, to: Vec2?, taken: [Site], reach: Reach) -> Site? {
  from = previous?.center
  free = free_within(reach, wanted, from, to, taken)
  if reach == :near { return best(free, wanted, from, to) }

  // A site that's far off could be behind the platform before it, where the track would have to
  // double back. Such a site is the last resort.
  ahead = free.filter(site => previous is some(it) and is_ahead(site, of: it))
  best(ahead, wanted, from, to) else best(free, wanted, from, to)
}

fn is_ahead(next: Site, of: Site) -> Bool {
  across = (next.to_map(vec2(0, 0)) - of.to_map(vec2(platform_length, 0))).normalize_or_zero()
  min(of.axis.dot(across), next.axis.dot(across)) > widest_swing
}

fn free_within(reach: Reach, wanted: Vec2, from: Vec2?, to: Vec2?, taken: [Site]) -> List<Site> {
  var free = List<Site>()
  for across in -reach.steps..=reach.steps {
    for down in -reach.steps..=reach.steps {
      center = wanted + vec2(F32(across), F32(down)) * search_step
      if not is_on_map(center) { continue }
      site = Site { center, axis: direction_through(center, from, to) }
      if not taken.any(other => site.overlaps(other)) { free.push(site) }
    }
  }

  free
}

fn best(free: [Site], wanted: Vec2, from: Vec2?, to: Vec2?) -> Site? {
  free.min_by(site => {
    (site.center - wanted).length() + cramp(site.center, from) + cramp(site.center, to)
  })
}

fn is_on_map(center: Vec2) -> Bool {
  ((center - map_center).abs() / (map_size / 2 - edge_margin)).max_abs_component() <= 1
}

fn direction_through(center: Vec2, from: Vec2?, to: Vec2?) -> Vec2 {
  arriving = (center - (from else center)).normalize_or_zero()
  leaving = ((to else center) - center).normalize_or_zero()
  (arriving + leaving).normalize() else vec2(1, 0)
}

fn cramp(center: Vec2, neighbor: Vec2?) -> F32 {
  other = neighbor else return 0
  max(roomy_gap - (other - center).length(), 0) * 0.9
}
