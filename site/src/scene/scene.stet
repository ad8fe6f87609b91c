// Draws a frame, from the deepest layer up.
import browser
import graphics { Frame, RenderPass }
import shading { Camera2d, Vec2 }
import ../rules/draft { Draft }
import ../rules/plan { WayId }
import ../rules/subway { Subway }
import ./fans
import ./focus { Focus }
import ./palette
import ./people { Dot }
import ./platforms
import ./sketch
import ./streets { Sky }
import ./tracks
import ./trains { Body }
import ./ways

// What a person is doing on the map.
pub data Overlay { pointed_at: WayId?, draft: Draft?, pen: Vec2?, followed: Vec2? }

pub fn draw(
  canvas: HTMLCanvasElement,
  subway: Subway,
  sky: Sky,
  camera: Camera2d,
  overlay: Overlay,
) {
  focus = if overlay.pointed_at is some(id) { Focus.on(subway.plan, id) } else { none }
  var frame = Frame.new(canvas)
  grain = camera.size.y / F32(frame.height)
  wear = fans.render(edit frame, subway, camera, grain)
  frame.render_to_screen(palette.ground, (edit pass) => {
    pass.camera = camera
    pass.fill(pixel => streets.color_at(pixel.position_2d(), sky, grain))
    for line in subway.lines {
      tracks.draw(edit pass, line.track, palette.of_line(line.id), grain)
    }

    // A moving train passes under other lines' platforms. People step into one that's standing.
    draw_trains(edit pass, subway, focus, grain, are_standing: false)
    platforms.draw(edit pass, subway.plan, wear, grain)
    draw_trains(edit pass, subway, focus, grain, are_standing: true)
    ways.draw_passages(edit pass, subway.plan, grain)
    people.draw(edit pass, people.in_stations(subway, focus), grain)
    ways.draw_handles(edit pass, subway.plan, focus, grain)
    if overlay.followed is some(at) { people.draw_ring(edit pass, at, grain) }
    if overlay.draft is some(draft) { sketch.draw_draft(edit pass, draft, overlay.pen, grain) }
    sketch.draw_rings(edit pass, subway.plan, overlay.draft, grain)
  })
}

fn draw_trains(
  edit pass: RenderPass,
  subway: Subway,
  focus: Focus?,
  grain: F32,
  are_standing: Bool = false,
) {
  var bodies = List<Body>(), dots = List<Dot>()
  for line in subway.lines {
    for train in line.trains {
      if (train.dwell is not none) != are_standing { continue }
      bodies.append(trains.bodies(line, train))
      dots.append(people.aboard(line, train, focus))
    }
  }

  trains.draw(edit pass, bodies, grain)
  people.draw(edit pass, dots, grain)
}
