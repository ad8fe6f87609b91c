// The canvas, and the names that lie over it.
import browser
import extra/zoomable/buttons
import ../camera
import ../companion
import ../editor
import ../labels
import ../pointer
import ../viewport { most_zoom }
import ./head_count { HeadCount }
import ./rider_card { RiderCard }
import ./toolbar { Toolbar }

pub view SubwayMap(has_gpu: Bool?, on.canvas: HTMLCanvasElement, on.clearing: HTMLElement) {
  <section class="map" aria-label="Map">
    <canvas
      role="img"
      aria-label="A subway at night, with its trains and riders"
      class.can-grab={editor.focus is not none}
      class.grabbing={pointer.grip is not none}
      class.drawing={editor.draft is not none}
      on.mount={on.canvas(element)}
      on.pointerdown={pointer.press(event)}
      on.pointermove={pointer.move(event)}
      on.pointerup={pointer.lift(event)}
      on.pointercancel={pointer.cancel(event)}
      on.lostpointercapture={pointer.cancel(event)}
      on.pointerleave={pointer.leave()}
      on.wheel={pointer.turn_wheel(event)}
    ></canvas>
    if has_gpu == true {
      <Names/>
      if editor.is_untouched and editor.draft is none and companion.seen is none { <Hint/> }
    }
    if has_gpu == false { <p class="no-gpu">"This page needs WebGPU."</p> }
    <Toolbar/>
    <div class="clearing" on.mount={on.clearing(element)}>
      if companion.seen is some(seen) { <RiderCard seen={seen}/> }
    </div>
    <HeadCount/>
    <buttons.Buttons
      can_zoom_in={camera.viewport.zoom < most_zoom}
      can_zoom_out={camera.viewport.zoom > 1}
      on.zoom={camera.zoom_by(value)}
    />
  </section>
}

view Names() {
  live footprint = labels.Footprint.of(editor.drawn)
  live arranged = labels.arrange(@footprint)

  for label in @arranged {
    at = camera.viewport.to_screen(label.at)
    <span
      class="place"
      class.unserved={not label.is_served}
      style.left="{at.x}px"
      style.top="{at.y}px"
    >
      {label.place.title}
    </span>
  }
}

// Points out the staircase that makes the most difference.
view Hint() {
  stop = editor.drawn.stop(:red, :exchange) else return
  at = camera.viewport.to_screen(stop.position_of(stop.ways[0]))

  <p class="hint" style.left="{at.x}px" style.top="{at.y}px">
    <span>"Drag these stairs along"</span>
  </p>
}
