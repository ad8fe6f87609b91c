// The panel while a line is being drawn. Its buttons do the same as the rings on the map.
import ../comparison
import ../editor
import ../rules/city { Place }
import ../rules/draft { Draft }
import ../rules/survey { Refusal }
import ../scene/palette
import ./swatch { Swatch }

pub view Drafting(draft: Draft) {
  <div id="drafting" class="stack" on.mount={show_past_report()}>
    <h2><Swatch color={palette.of_line(draft.line)}/>" The {draft.line.title} line"</h2>
    <p class="muted">
      "Drag from ring to ring across the map and let go, or pick its stations one by one. It gets a passage wherever it meets another line."
    </p>
    <div class="places">
      for place in Place.all {
        <button class="small" aria-pressed={draft.places.has(place)} on.click={editor.visit(place)}>
          {place.title}
        </button>
      }
    </div>
    <p class="route">{draft.places.map(place => place.title).join(" → ")}</p>
    <p role="status" class="warning">
      if draft.refusal is some(refusal) { {explain(refusal)} }
    </p>
    <div class="row">
      <button class="primary" disabled={draft.places.size < 2} on.click={editor.open_draft()}>
        "Open the line"
      </button>
      <button class="ghost" on.click={editor.cancel_draft()}>"Cancel"</button>
    </div>
  </div>
}

// In a narrow window, the report comes before the panel.
fn show_past_report() {
  if comparison.is_open { Window.scroll_into_view("drafting") }
}

fn explain(refusal: Refusal) -> Text {
  match refusal {
    :too_short => "A line needs two stations."
    :no_colors_left => "The city has all the lines that it can."
    :visited(place) => "The line already calls at {place.title}."
    :too_sharp(place) => "That's too sharp a turn at {place.title}."
    :too_many_lines(place) => "There's no room for another platform at {place.title}."
    :no_ground => "The city is built up, with no ground left for this line's platforms."
  }
}
