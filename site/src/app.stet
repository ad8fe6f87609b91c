// The page: it finds a GPU, and then moves and draws the subway on each frame.
import browser
import gpu
import graphics
import widgets/tooltips
import ./camera
import ./commands
import ./companion
import ./comparison
import ./editor
import ./pointer
import ./scene/scene
import ./scene/streets
import ./views/help { Help }
import ./views/map { SubwayMap }
import ./views/panel { Panel }
import ./views/report { ReportPane }
import ./world

// A hidden tab gets no frames, and the subway doesn't make up for that time.
const longest_frame_seconds = 0.25

const sky_change_seconds = 2.0

var screen: HTMLCanvasElement? = none
var clearing: HTMLElement? = none
var sky = streets.sky_at(:morning)
var has_gpu: Bool? = none

// A browser may take its GPU away, as after a long sleep, and then have none for a while.
task find_gpu {
  loop {
    @has_gpu = await gpu.start()
    if @has_gpu == true {
      await gpu.lost()
      @has_gpu = none
    }

    await sleep(2s)
  }
}

// The subway runs with or without a GPU, since the panel needs none.
task play {
  world.warm_up()
  var last_frame = await Window.next_frame()
  loop {
    now = await Window.next_frame()
    seconds = min((now - last_frame) / 1000.0, longest_frame_seconds)
    last_frame = now
    world.advance(seconds * world.pace.speed)
    if @has_gpu == true and @screen is some(canvas) { draw(canvas, seconds) }
  }
}

fn draw(canvas: HTMLCanvasElement, seconds: F64) {
  followed = companion.seen?.at
  if followed is some(at) { camera.chase(at) }
  if @clearing is some(element) { camera.fit(canvas, element) }
  camera.advance(seconds)
  @sky.approach(streets.sky_at(world.demand.period), F32(seconds / sky_change_seconds))
  graphics.resize_to_display(canvas)
  overlay = scene.Overlay {
    pointed_at: editor.focus,
    draft: editor.draft,
    pen: pointer.pen,
    followed,
  }

  scene.draw(canvas, world.subway, @sky, camera.viewport.camera(), overlay)
}

view Page() {
  <main class="dark" on.keydown={commands.press(event)}>
    <div class="panes">
      if comparison.is_open { <ReportPane/> }
      <Panel/>
    </div>
    <SubwayMap has_gpu={@has_gpu} on.canvas={@screen = value} on.clearing={@clearing = value}/>
    if commands.shows_help { <Help/> }
    <tooltips.Tooltips/>
  </main>
}
