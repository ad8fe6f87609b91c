// The riders, each a dot in the color of what they mind most.
import gpu
import graphics { RenderPass }
import shading { Quad, Rgb, Vec2, transparent }
import ../rules/car
import ../rules/demand { temper_of }
import ../rules/line { Line }
import ../rules/rider { Passenger, Rider }
import ../rules/subway { Subway }
import ../rules/train { Train }
import ./focus { Focus }
import ./palette
import ./shapes { inside, outline, paint }

// A dark rim keeps a dot clear of the bright floor, and of its neighbors.
const rim: F32 = 0.45

pub data Dot { at: Vec2, color: Rgb, radius: F32 = 0.95 }

// While a way is in focus, those who are bound for it stand out and everyone else fades.
fn dot(rider: Rider, at: Vec2, focus: Focus?, is_bound: Bool = false) -> Dot {
  color = palette.of_temper(temper_of(rider.weights))
  if focus is none { return Dot { at, color } }
  if is_bound {
    Dot { at, color, radius: 1.3 }
  } else {
    Dot { at, color: color * 0.2, radius: 0.8 }
  }
}

fn passenger_dot(line: Line, passenger: Passenger, at: Vec2, focus: Focus?) -> Dot {
  dot(passenger.rider, at, focus, is_bound: focus is some(it) and it.awaits(line.id, passenger))
}

pub fn aboard(line: Line, train: Train, focus: Focus?) -> List<Dot> {
  var dots = List<Dot>()
  for number, carriage in train.cars {
    site = line.car_site(train, number)
    for passenger in carriage.passengers {
      dots.push(passenger_dot(line, passenger, car.position_aboard(site, passenger), focus))
    }
  }

  dots
}

pub fn in_stations(subway: Subway, focus: Focus?) -> List<Dot> {
  var dots = List<Dot>()
  for line in subway.lines {
    for index, platform in line.platforms {
      site = line.stops[index].site
      for waiter in platform.waiting {
        dots.push(
          passenger_dot(line, waiter.passenger, site.to_map(waiter.passenger.rider.at), focus)
        )
      }

      for leaver in platform.leaving {
        is_bound = focus is some(it) and it.is_goal_of(line.id, leaver)
        dots.push(dot(leaver.rider, site.to_map(leaver.rider.at), focus, is_bound: is_bound))
      }
    }
  }

  for crossing in subway.crossings {
    dots.push(dot(crossing.rider, subway.position_of(crossing) else continue, focus))
  }

  dots
}

pub fn draw(edit pass: RenderPass, dots: [Dot], grain: F32) {
  pass.draw_quads(
    gpu.Buffer.of(dots),
    :premultiplied,
    it => Quad.square(it.at, it.radius + rim + grain),
    (pixel, it) => {
      distance = (pixel.position_2d() - it.at).length() - it.radius
      edged = paint(transparent, palette.shadow, inside(distance - rim, grain) * 0.8)
      paint(edged, it.color, inside(distance, grain))
    },
  )
}

// A ring around the rider who's being followed, which stays large enough to see from afar.
pub fn draw_ring(edit pass: RenderPass, center: Vec2, grain: F32) {
  (radius, width) = (max(2.6, grain * 8), max(0.4, grain * 2))
  pass.draw_quads(
    gpu.Buffer.of([center]),
    :premultiplied,
    at => Quad.square(at, radius + 2 * width),
    (pixel, at) => {
      distance = (pixel.position_2d() - at).length() - radius
      edged = paint(transparent, palette.shadow, outline(distance, width * 2.5, grain))
      paint(edged, palette.followed, outline(distance, width, grain))
    },
  )
}
