// The report's figures. While a trial is running there are none, and each is an ellipsis.
import icons { Icon }
import ../comparison
import ../rules/plan { Plan }
import ../rules/report { Figure, Measure }
import ../rules/trial { Trial }

pub table Side | title: Str {
  before       | "Before"
  now          | "Now"
}

pub fn Side.of(self, figure: Figure) -> Int? {
  if self == :before { figure.before } else { figure.now }
}

pub fn Side.layout(self, trial: Trial) -> read Plan {
  if self == :before { trial.before } else { trial.now }
}

pub view Amount(measure: Measure, side: Side) {
  live figure = comparison.current?.figure(measure)

  if @figure is some(it) { {written(measure, side.of(it))} } else { "…" }
}

// Better and worse each have a word and a sign, as well as a color.
pub view Difference(measure: Measure) {
  live figure = comparison.current?.figure(measure)

  if @figure is some(it) {
    text = signed(measure, it.difference())
    match measure.verdict(it) {
      some(:better) => <b class="success">
        "{text} "<small><Icon name={icons.check}/>"better"</small>
      </b>
      some(:worse) => <b class="danger">"{text} "<small><Icon name={icons.x}/>"worse"</small></b>
      none => <span class="muted">{text}</span>
    }
  } else {
    <span>"…"</span>
  }
}

fn written(measure: Measure, amount: Int?) -> Text {
  number = amount else return "–"
  match measure {
    :journey | :stand(_) => "{number / 10}.{number % 10} s"
    :load(_, _) => "{number / 10}.{number % 10}"
    else => number.with_commas()
  }
}

fn signed(measure: Measure, difference: Int?) -> Text {
  number = difference else return "–"
  sign = if number > 0 { "+" } else if number < 0 { "−" } else { "" }
  sign + written(measure, number.abs())
}

test signed {
  :journey, -4   => "−0.4 s"
  :journey, 0    => "0.0 s"
  :arrived, 1200 => "+1,200"
  :arrived, none => "–"
}
