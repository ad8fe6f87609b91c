// The riders, each a dot in the color of what they mind most.
import gpu
import graphics { RenderPass }
import shading { Quad, Rgb, Vec2, transparent }
import ../rules/car
import ../rules/demand { temper_of }
import ../rules/line { Line }
import ../rules/rider { Passenger, Rider, side_of }
import ../rules/subway { Subway }
import ../rules/train { Train }
import ./focus { Focus }
import ./palette
import ./shapes { inside, paint }

// A dark rim keeps a dot clear of the bright floor, and of its neighbors.
const rim: F32 = 0.45

pub data Dot { at: Vec2, color: Rgb, radius: F32 = 0.95 }

// While a way is in focus, those who are bound for it stand out and everyone else fades.
fn dot(rider: Rider, at: Vec2, focus: Focus?, is_swayed: Bool = false) -> Dot {
  color = palette.of_temper(temper_of(rider.weights))
  if focus is none { return Dot { at, color } }
  if is_swayed {
    Dot { at, color, radius: 1.3 }
  } else {
    Dot { at, color: color * 0.2, radius: 0.8 }
  }
}

fn passenger_dot(line: Line, passenger: Passenger, at: Vec2, focus: Focus?) -> Dot {
  dot(passenger.rider, at, focus, is_swayed: focus is some(it) and it.sways(line.id, passenger))
}

pub fn aboard(line: Line, train: Train, focus: Focus?) -> List<Dot> {
  var dots = List<Dot>()
  side = side_of(line.call_of(train).1)
  for number, carriage in train.cars {
    site = line.car_site(train, number)
    for passenger in carriage.passengers {
      offset = passenger.rider.at - car.middle(number, side)
      dots.push(passenger_dot(line, passenger, site.center + offset.rotate(site.axis), focus))
    }
  }

  dots
}

pub fn in_stations(subway: Subway, focus: Focus?) -> List<Dot> {
  var dots = List<Dot>()
  for line in subway.lines {
    for index, platform in line.platforms {
      site = line.stops[index].site
      for waiter in platform.waiting {
        dots.push(
          passenger_dot(line, waiter.passenger, site.to_map(waiter.passenger.rider.at), focus)
        )
      }

      for leaver in platform.leaving {
        dots.push(dot(leaver.rider, site.to_map(leaver.rider.at), focus))
      }
    }
  }

  for crossing in subway.crossings {
    (from, to) = subway.plan.passage(crossing.place, crossing.from, crossing.to) else continue
    keep_right = (to - from).normalize_or_zero().perpendicular() * 1.2
    dots.push(dot(crossing.rider, from.mix(to, crossing.progress) + keep_right, focus))
  }

  dots
}

pub fn draw(edit pass: RenderPass, dots: [Dot], grain: F32) {
  pass.draw_quads(
    gpu.Buffer.of(dots),
    :premultiplied,
    it => Quad.square(it.at, it.radius + rim + grain),
    (pixel, it) => {
      distance = (pixel.position_2d() - it.at).length() - it.radius
      edged = paint(transparent, palette.shadow, inside(distance - rim, grain) * 0.8)
      paint(edged, it.color, inside(distance, grain))
    },
  )
}
