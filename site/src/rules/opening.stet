// The subway that the page opens with.
import ./city { Place }
import ./plan { Plan, WayId }
import ./sizes { Along }

// The busy exits of the Red line are all toward its start.
pub fn layout() -> Plan {
  var plan = Plan()
  build(edit plan, [
    (:alder_hill, 12), (:millfield, 38), (:union_square, 28), (:exchange, 14), (:old_market, 62),
    (:stadium, 70),
  ])
  build(edit plan, [(:northgate, 60), (:union_square, 44), (:foundry, 20), (:saltmarsh, 36)])
  build(edit plan, [
    (:weavers, 44), (:foundry, 66), (:cathedral, 26), (:exchange, 30), (:university, 8),
  ])
  plan
}

// A new platform's staircase is the last of its ways.
fn build(edit plan: Plan, staircases: [(Place, Along)]) {
  line = plan.open_line(staircases.map(((place, _)) => place)) catch _ {
    panic("the opening lines fit")
  }

  for (place, at) in staircases {
    ways = plan.stop(line, place)?.ways.size else panic("it was just built")
    plan.move_way(WayId { line, place, index: ways - 1 }, at)
  }
}
