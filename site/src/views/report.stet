// The report on two layouts.
import fields
import icons { Icon }
import extra/data_table
import ../comparison
import ../editor
import ../rules/car { CarSize }
import ../rules/report { Figure, Measure }
import ../scene/palette
import ./figures { Amount, Difference }
import ./stretches { Stretches }
import ./swatch { Swatch }
import ./toolbar { Periods }

pub view ReportPane() {
  <section id="report" class="report" aria-label="Comparison" on.mount={Window.scroll_to("report")}>
    <header>
      <h2>"Before and Now"</h2>
      <button class="small" on.click={comparison.keep_as_before()}>"Keep as Before"</button>
      <button class="ghost icon small" aria-label="Close the report" on.click={comparison.toggle()}>
        <Icon name={icons.x}/>
      </button>
      <Status/>
    </header>
    <Periods
      label="The trial's time"
      chosen={comparison.wanted.period}
      on.pick={comparison.pick(value)}
    />
    <SmallCarsNotes/>
    <Summary/>
    <Stretches/>
  </section>
}

view Status() {
  live riders = if comparison.wanted.only is some(it) {
    "{it.title.lower_ascii()}s"
  } else {
    "riders"
  }

  <p role="status">
    if comparison.current is not none {
      "The same {@riders} tried both layouts."
    } else if comparison.has_failed {
      <span class="danger">"The trial couldn't be started. Trying again…"</span>
    } else if editor.dropped != editor.drawn {
      <span class="warning">"The trial will run when you let go."</span>
    } else {
      <span class="spinner"></span>
      <span class="warning">"Running the trial…"</span>
    }
  </p>
}

view SmallCarsNotes() {
  live sizes = comparison.wanted.lines().filter_map(line => {
    (before, now) = (comparison.wanted.before.car_size(line), comparison.wanted.now.car_size(line))
    (line, try where_small(before, now))
  })

  <div class="sizes">
    for (line, layouts) in @sizes key line {
      <p><Swatch color={palette.of_line(line)}/>" {line.title} has small cars in {layouts}."</p>
    }
    if @sizes.is_empty() { <p>"Neither layout has small cars."</p> }
  </div>
}

table where_small(before: CarSize, now: CarSize) -> Text? {
  :small | :small => "both Before and Now"
  :small | :usual => "Before alone"
  :usual | :small => "Now alone"
  :usual | :usual => none
}

// A row of the table is just its title, since its figures come and go.
data Row { title: Text }

Row is fields.Fields

const columns = [
  data_table.column("title", "Riders", sortable: false),
  data_table.column("before", "Before", numeric: true, has_data: false),
  data_table.column("now", "Now", numeric: true, has_data: false),
  data_table.column("difference", "Difference", numeric: true, has_data: false),
]

view Summary() {
  live measures = [Measure.set_out, :arrived, :gave_up, :no_route, :left_behind]
    + comparison.wanted.lines().map(line => Measure.left_behind_on(line))
    + [Measure.journey]
  live by_title = Map.of(@measures, measure => (title_of(measure), measure))
  live table =
    data_table.table(@by_title.keys().map(title => Row { title }), row => row.title, columns)

  <data_table.Table table={@table} label="Before and Now" cards={false}>
    view cell(row, field) {
      measure = @by_title.get(row.title) else return
      match field {
        "before" => <Amount measure={measure} side={:before}/>
        "now" => <Amount measure={measure} side={:now}/>
        "difference" => <Difference measure={measure}/>
        else => if measure is :left_behind_on(line) {
          <span class="part"><Swatch color={palette.of_line(line)}/>" {row.title}"</span>
        } else {
          {row.title}
        }
      }
    }
  </data_table.Table>
  <p class="note">
    if comparison.current is some(report) {
      "The average covers the "<b>{report.arrived_in_both().size.with_commas()}</b>
    } else {
      "The average covers those"
    }
    " who arrived in both layouts. Someone who's left behind by two full cars counts twice."
  </p>
}

fn title_of(measure: Measure) -> Text {
  match measure {
    :set_out => "Set out"
    :arrived => "Arrived"
    :gave_up => "Gave up"
    :no_route => "No route"
    :left_behind => "Left behind"
    :left_behind_on(line) => "on {line.title}"
    :journey => "Average journey"
    :load(_, _) | :stand(_) => panic("those are drawn by stretch")
  }
}
