// The riders, each a dot in the color of what they mind most.
import gpu
import graphics { RenderPass }
import shading { Quad, Rgb, Vec2, transparent }
import ../rules/car
import ../rules/demand { temper_of }
import ../rules/line { Line }
import ../rules/rider { Rider, side_of }
import ../rules/subway { Subway }
import ../rules/train { Train }
import ./palette
import ./shapes { inside, paint }

const radius: F32 = 0.95

// A dark rim keeps a dot clear of the bright floor, and of its neighbors.
const rim: F32 = 0.45

pub data Dot { at: Vec2, color: Rgb }

fn dot(rider: Rider, at: Vec2) -> Dot {
  Dot { at, color: palette.of_temper(temper_of(rider.weights)) }
}

pub fn aboard(line: Line, train: Train) -> List<Dot> {
  var dots = List<Dot>()
  side = side_of(line.call_of(train).1)
  for number, carriage in train.cars {
    site = line.car_site(train, number)
    for passenger in carriage.passengers {
      offset = passenger.rider.at - car.middle(number, side)
      dots.push(dot(passenger.rider, site.center + offset.rotate(site.axis)))
    }
  }

  dots
}

pub fn in_stations(subway: Subway) -> List<Dot> {
  var dots = List<Dot>()
  for line in subway.lines {
    for index, platform in line.platforms {
      site = line.stops[index].site
      for waiter in platform.waiting {
        dots.push(dot(waiter.passenger.rider, site.to_map(waiter.passenger.rider.at)))
      }

      for leaver in platform.leaving { dots.push(dot(leaver.rider, site.to_map(leaver.rider.at))) }
    }
  }

  for crossing in subway.crossings {
    (from, to) = subway.plan.passage(crossing.place, crossing.from, crossing.to) else continue
    keep_right = (to - from).normalize_or_zero().perpendicular() * 1.2
    dots.push(dot(crossing.rider, from.mix(to, crossing.progress) + keep_right))
  }

  dots
}

pub fn draw(edit pass: RenderPass, dots: [Dot], grain: F32) {
  pass.draw_quads(
    gpu.Buffer.of(dots),
    :premultiplied,
    it => Quad.square(it.at, radius + rim + grain),
    (pixel, it) => {
      distance = (pixel.position_2d() - it.at).length() - radius
      edged = paint(transparent, palette.shadow, inside(distance - rim, grain) * 0.8)
      paint(edged, it.color, inside(distance, grain))
    },
  )
}
