import ./opening

fn drawn_through(places: [Place]) -> Draft {
  var draft = Draft.on(opening.layout()) else panic("there's a spare color")
  for place in places { draft.visit(opening.layout(), place) }
  draft
}

test "a draft shows the platforms that the line will get" {
  var built = opening.layout()
  line = built.open_line([:orchard, :cathedral, :docks])
  expect drawn_through([:orchard, :orchard, :cathedral, :docks]).stops == built.stops_of(line)
}

test "going back a place takes the end off" {
  draft = drawn_through([:orchard, :docks, :stadium, :docks, :orchard])
  expect draft.places == [:orchard] and draft.stops.is_empty()
}

test "a place that's refused is left out, and the line can go on elsewhere" {
  var draft = drawn_through([:orchard, :docks, :cathedral])
  expect draft.places == [:orchard, :docks] and draft.refusal == Refusal.too_sharp(:docks)
  draft.visit(opening.layout(), :stadium)
  expect draft.places.size == 3 and draft.refusal is none
}
