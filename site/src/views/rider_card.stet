// Who the followed rider is, and why they chose their door.
import icons { Icon }
import ../companion
import ../rules/choice { Choice, Weight }
import ../rules/demand { Temper, temper_of }
import ../rules/sighting { Activity, Sighting }
import ../rules/sizes { car_of, door_count }
import ../scene/palette
import ./swatch { Swatch, css_color }

pub view RiderCard(seen: Sighting) {
  live weights = seen.rider.weights

  <section class="rider" aria-label="Rider">
    <header>
      <h2>
        "A {temper_of(@weights).title.lower_ascii()}, going to {seen.rider.destination.title}"
      </h2>
      <button class="ghost icon small" aria-label="Stop following" on.click={companion.part()}>
        <Icon name={icons.x}/>
      </button>
    </header>
    <p class="doing">{describe(seen)}</p>
    if choice_in(seen.activity) is some(chosen) { <Costs chosen={chosen}/> }
    <ul>
      <Weighs label="Walk now" like={:stroller} weight={@weights.walk_now}/>
      <Weighs label="Walk later" like={:planner} weight={@weights.walk_later}/>
      <Weighs label="Crowd" like={:loner} weight={@weights.crowd}/>
    </ul>
  </section>
}

// Each part of a cost has the color of the riders who mind it most.
view Weighs(label: Str, like: Temper, weight: Weight) {
  <li><Swatch color={palette.of_temper(like)}/>" {label} ×{weight}"</li>
}

view Costs(chosen: Choice) {
  live costs = List.filled_by(door_count, door => choice.cost(chosen.weights, chosen.outlook, door))
  live highest = max(@costs.map(cost => cost.total()).max() else 0, 1)

  <ol aria-label="What each door costs them">
    for door, cost in @costs key door {
      <li class.chosen={door == chosen.door} aria-label="Door {door + 1} costs {cost.total()}">
        <Part like={:loner} share={F64(cost.crowd) / F64(@highest)}/>
        <Part like={:planner} share={F64(cost.walk_later) / F64(@highest)}/>
        <Part like={:stroller} share={F64(cost.walk_now) / F64(@highest)}/>
        <b>{door + 1}</b>
      </li>
    }
  </ol>
  <p>"What each door cost when they chose"</p>
}

view Part(like: Temper, share: F64) {
  <span
    style.height="{share * 60}px"
    style.background="{css_color(palette.of_temper(like))}"
  ></span>
}

fn choice_in(activity: Activity) -> Choice? {
  match activity {
    :walking_to_door(_, it) | :waiting(_, it) | :riding(it) => it.choice
    :leaving(_, _) | :crossing(_) => none
  }
}

fn describe(seen: Sighting) -> Text {
  match seen.activity {
    :walking_to_door(place, it) => "Walking to door {it.choice.door + 1} at {place.title}"
    :waiting(place, it) => "Waiting for door {it.choice.door + 1} at {place.title}"
    :riding(it) => "Riding in car {car_of(it.choice.door) + 1} to {it.leg.gets_off_at.title}"
    :leaving(place, :street) => "Making for the stairs at {place.title}"
    :leaving(place, :line(_)) => "Making for the passage at {place.title}"
    :crossing(place) => "Changing to the {seen.line.title} line at {place.title}"
  }
}
