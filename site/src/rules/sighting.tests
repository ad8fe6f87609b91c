import ./helpers { planner }
import ./opening

pub table stage(activity: Activity) -> Str {
  :walking_to_door(_, _) => "walk"
  :waiting(_, _)         => "wait"
  :riding(_)             => "ride"
  :leaving(_, _)         => "leave"
  :crossing(_)           => "cross"
}

test "a rider is in sight for the whole journey, and never jumps" {
  var subway = Subway(opening.layout()), stages = List<Text>()
  subway.enter(Rider { id: 7, weights: planner, destination: :university }, :alder_hill)
  var last = find(subway, _ => true)[0].at
  while subway.counted_out() == 0 {
    [seen] = find(subway, rider => rider.id == 7) else panic("they should be in just one place")
    expect (seen.at - last).length() < 2
    last = seen.at
    if stages.last() != stage(seen.activity) { stages.push(stage(seen.activity)) }
    subway.step(1.0 / 60.0)
  }

  expect stages.join(" ") == "walk wait ride leave cross walk wait ride leave"
  expect (last - Place.university.center()).length() < 40
}
