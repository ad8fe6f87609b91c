// The report's part on one line, with Before over Now for each stretch. Its cars are in the same
// columns as in the panel's diagram.
import ../comparison
import ../editor
import ../rules/outcome { Stretch }
import ../rules/report { Measure }
import ../rules/sizes { car_count }
import ./diagram { CarLoad }
import ./figures { Amount, Difference, Side }
import ./line_tabs { LineTabs }

pub view Stretches() {
  var chosen = editor.shown_line
  live lines = comparison.wanted.lines()

  line = @lines.first_where(it => it == @chosen) else @lines.first() else return

  <LineTabs
    id="compared"
    label="Lines of either layout"
    lines={@lines}
    selected={line}
    on.select={@chosen = value}
  >
    <p class="caption">
      <span>"Average riders in each car"</span><span>"Stop"</span><span>"Change"</span>
    </p>
    for stretch in comparison.wanted.stretches(line) key (stretch.from, stretch.to) {
      <div
        class="stretch"
        role="group"
        aria-label="From {stretch.from.title} to {stretch.to.title}"
      >
        <h3>"{stretch.from.title} → {stretch.to.title}"</h3>
        <Averages stretch={stretch} side={:before}/>
        <Averages stretch={stretch} side={:now}/>
        <p class="change"><Difference measure={:stand(stretch)}/></p>
      </div>
    }
  </LineTabs>
}

view Averages(stretch: Stretch, side: Side) {
  live size = side.layout(comparison.wanted).car_size(stretch.line)

  <div class="averages">
    <span>{side.title}</span>
    for car in 0..car_count {
      measure = Measure.load(stretch, car)
      tenths = if comparison.current is some(report) {
        side.of(report.figure(measure))
      } else {
        none
      }
      <CarLoad load={tenths.map(it => F32(it) / 10)} size={@size}>
        <Amount measure={measure} side={side}/>
      </CarLoad>
    }
    <span class="stop"><Amount measure={:stand(stretch)} side={side}/></span>
  </div>
}
