// What the colors of cars and riders mean. A rider's is also a button, to have only that kind ride.
import ../rules/car { CarSize, seat_count }
import ../rules/demand { Temper }
import ../scene/palette
import ../world
import ./swatch { Swatch }

pub view Legend(size: CarSize) {
  <ul class="cars">
    <li><Swatch color={palette.of_load(seat_count, size)}/>"Seats for {seat_count}"</li>
    <li><Swatch color={palette.of_load(seat_count + 1, size)}/>"Standing"</li>
    <li><Swatch color={palette.of_load(F32(size.capacity), size)}/>"Full at {size.capacity}"</li>
  </ul>
  <div class="tempers" role="group" aria-label="Who rides">
    for temper in Temper.all {
      <button
        class="plain"
        aria-label="Only {temper.title.lower_ascii()}s"
        aria-pressed={world.demand.only == temper}
        data-tip="See what happens if everyone is a {temper.title.lower_ascii()}"
        on.click={world.toggle_only(temper)}
      >
        <b><Swatch color={palette.of_temper(temper)}/>"{temper.title}s"</b>
        <small>"mind"<br/>{temper.minds}</small>
      </button>
    }
  </div>
}
