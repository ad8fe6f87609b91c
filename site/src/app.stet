// The page: it finds a GPU, and then moves and draws the subway on each frame.
import browser
import gpu
import graphics
import shading { vec2 }
import ./scene/scene
import ./viewport { Viewport }
import ./world

// A hidden tab gets no frames, and the subway doesn't make up for that time.
const longest_frame_seconds = 0.25

var screen: HTMLCanvasElement? = none
var has_gpu: Bool? = none

// A browser may take its GPU away, as after a long sleep, and then have none for a while.
task find_gpu {
  world.warm_up()
  loop {
    @has_gpu = await gpu.start()
    if @has_gpu == true {
      await gpu.lost()
      @has_gpu = none
    }

    await sleep(2s)
  }
}

task play {
  run while @has_gpu == true and @screen is some(canvas)

  var last_frame = await Window.next_frame()
  loop {
    now = await Window.next_frame()
    world.advance(min((now - last_frame) / 1000.0, longest_frame_seconds))
    last_frame = now
    graphics.resize_to_display(canvas)
    size = vec2(F32(canvas.client_width), F32(canvas.client_height))
    scene.draw(canvas, world.subway, Viewport { size }.camera())
  }
}

view Page() {
  <main>
    <canvas
      role="img"
      aria-label="A subway map, with its trains and riders"
      on.mount={@screen = element}
    ></canvas>
    if @has_gpu == false { <p>"This page needs WebGPU."</p> }
  </main>
}
