// The panel beside the map.
import icons { Icon }
import ../commands
import ../companion
import ../editor
import ../rules/car { CarSize }
import ../rules/city { LineId }
import ../world
import ./diagram { Diagram }
import ./drafting { Drafting }
import ./legend { Legend }
import ./line_tabs { LineTabs }

pub view Panel() {
  // A line that's being drawn will open with usual cars.
  live size: CarSize = if editor.draft is none and editor.shown_line is some(line) {
    editor.drawn.car_size(line)
  } else {
    :usual
  }

  <aside>
    <header>
      <h1>"Move Down the Platform"</h1>
      <p class="muted">
        "Riders board the car nearest their exit. Drag a staircase, and watch the crush move on trains many stations away."
      </p>
    </header>
    if editor.draft is some(draft) { <Drafting draft={draft}/> } else { <Lines/> }
    <Legend size={@size}/>
  </aside>
}

view Lines() {
  if editor.shown_line is some(line) {
    <LineTabs
      id="lines"
      label="Lines"
      lines={editor.drawn.lines()}
      selected={line}
      on.select={editor.show_line(value)}
    >
      <SmallCarsSwitch line={line}/>
      <p class="caption"><span>"Riders in each car"</span><span>"Stop"</span></p>
      <Diagram line={line}/>
    </LineTabs>
    <p class="left-behind">
      "Full cars are leaving "<b>{world.left_behind(line).to_fixed(0)}</b>" behind each minute."
    </p>
  } else {
    <p>"The city has no subway. Draw it one."</p>
  }

  <div class="row">
    <button
      class="primary small"
      disabled={editor.drawn.spare_color() is none}
      on.click={commands.begin_drawing()}
    >
      <Icon name={icons.pencil}/>"Draw a line"
    </button>
    if editor.shown_line is some(line) {
      <button class="small" on.click={companion.follow_newcomer(line)}>
        <Icon name={icons.footprints}/>"Follow a rider"
      </button>
      <button
        class="ghost icon small end"
        aria-label="Close the {line.title} line"
        data-tip="Close the {line.title} line"
        on.click={editor.close_line(line)}
      >
        <Icon name={icons.trash}/>
      </button>
    }
  </div>
}

view SmallCarsSwitch(line: LineId) {
  <label class="small-cars">
    <input
      type="checkbox"
      role="switch"
      checked={editor.drawn.car_size(line) == :small}
      on.change={editor.flip_cars(line)}
    />
    "Small cars"
  </label>
}
