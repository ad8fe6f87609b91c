// The panel beside the map.
import widgets/tabs
import ../editor
import ../scene/palette
import ./diagram { Diagram }
import ./legend { Legend }
import ./swatch { Swatch }

pub view Panel() {
  <aside>
    <header>
      <h1>"Move Down the Platform"</h1>
      <p class="muted">
        "Riders board the car nearest their exit. Drag a staircase, and watch the crush move on trains many stations away."
      </p>
    </header>
    if editor.shown_line is some(line) {
      <tabs.Tabs
        id="lines"
        aria-label="Lines"
        items={editor.drawn.lines()}
        selected={line}
        on.select={editor.show_line(value)}
      >
        view label(tab) {
          <Swatch color={palette.of_line(tab)}/>
          {tab.title}
        }
      </tabs.Tabs>
      <tabs.Panel id="lines">
        <p class="caption"><span>"Riders in each car"</span><span>"Stop"</span></p>
        <Diagram line={line}/>
      </tabs.Panel>
    }
    <Legend/>
  </aside>
}
