// One line, with its platforms stacked so that each car is straight below the stretch of platform
// where it stops. That puts a staircase in the same column as the crush that it causes.
import icons { Icon }
import ../camera
import ../editor
import ../rules/car { CarSize }
import ../rules/city { LineId }
import ../rules/plan { WayId }
import ../rules/routes { Heading }
import ../rules/sizes { platform_length }
import ../rules/stop { Stop, Way, most_staircases, way_length }
import ../scene/palette
import ../world
import ./swatch { css_color }

pub view Diagram(line: LineId) {
  live stops = editor.drawn.stops_of(line)

  <ol class="diagram" style.--line="{css_color(palette.of_line(line))}">
    for index, stop in @stops key stop.place {
      <li>
        <Station stop={stop}/>
        if @stops.get(index + 1) is some(next) {
          <Loads from={stop} to={next} heading={:onward}/>
          <Loads from={next} to={stop} heading={:back}/>
        }
      </li>
    }
  </ol>
}

view Station(stop: Stop) {
  live can_add = stop.exits(:street).size < most_staircases
  live verb = if @can_add { "Add" } else { "Remove" }

  <div class="station">
    <button class="plain name" data-tip="Look closer" on.click={camera.fly_to(stop.site.center)}>
      {stop.place.title}
    </button>
    <div class="strip">
      for index, way in stop.ways key index {
        <WaySlider id={WayId { line: stop.line, place: stop.place, index }} way={way}/>
      }
    </div>
    <button
      class="ghost icon small"
      aria-label="{@verb} a second staircase at {stop.place.title}"
      data-tip="{@verb} a second staircase"
      on.click={editor.toggle_second_staircase(stop.line, stop.place)}
    >
      <Icon name={if @can_add { icons.plus } else { icons.minus }}/>
    </button>
  </div>
}

// A slider's own arrow keys move by one pace, which would never get a way past its neighbor.
view WaySlider(id: WayId, way: Way) {
  live name = if way.leads_to is :line(other) { "Passage to {other.title}" } else { "Stairs" }

  <Slider
    class.passage={way.leads_to != :street}
    style.--way="{css_color(palette.of_outlet(way.leads_to))}"
    aria-label="{@name} at {id.place.title}"
    at={way.at}
    on.slide={editor.drag(id, value)}
    on.let_go={editor.drop()}
    on.keydown.left.prevent={editor.nudge(id, :start)}
    on.keydown.down.prevent={editor.nudge(id, :start)}
    on.keydown.right.prevent={editor.nudge(id, :end)}
    on.keydown.up.prevent={editor.nudge(id, :end)}
    on.focus={editor.point_out(id)}
    on.blur={editor.point_out(none)}
    on.pointerenter={editor.point_out(id)}
    on.pointerleave={editor.point_out(none)}
  />
}

// A browser has no one event for letting go, so this hears them all, and may report one drag's end
// more than once. A key comes up, or the focus leaves first. A pointer is lifted or canceled. If
// that's because the panel began to scroll, its touch may still move the way until that ends too.
view Slider(at: Int, on.slide: Int, on.let_go, ...input) {
  <input
    type="range"
    min={way_length / 2}
    max={platform_length - way_length / 2}
    value={at}
    on.input={on.slide(value)}
    on.change={on.let_go()}
    on.keyup={on.let_go()}
    on.blur={on.let_go()}
    on.pointerup={on.let_go()}
    on.pointercancel={on.let_go()}
    on.touchend={on.let_go()}
    on.touchcancel={on.let_go()}
    ...
  />
}

// How full each car has lately been on leaving one station for the next.
view Loads(from: Stop, to: Stop, heading: Heading) {
  live usual = world.usual(from.line, from.place, heading)
  live size = editor.drawn.car_size(from.line)

  <div class="loads" role="group" aria-label="{from.place.title} to {to.place.title}">
    <span class="heading">
      <Icon name={if heading == :onward { icons.arrow_down } else { icons.arrow_up }}/>
    </span>
    <div class="cars">
      for number, load in @usual.loads key number {
        <CarLoad load={load} size={@size}>{load.to_fixed(0)}</CarLoad>
      }
    </div>
    <span class="stand" data-tip="How long trains stand at {from.place.title}">
      "{@usual.seconds.to_fixed(1)} s"
    </span>
  </div>
}

// A car in the color of its load. With no load to show, it has the color of an empty one. A load
// that was learned before a line's cars were made small may be more than they hold.
pub view CarLoad(load: F32?, size: CarSize, children: view()) {
  shown = load else 0

  <span
    class="car"
    style.--load="{css_color(palette.of_load(shown, size))}"
    style.--share={min(shown / F32(size.capacity), 1)}
  >
    children()
  </span>
}
