// The head count, along the bottom of the map.
import ../world

pub view HeadCount() {
  live census = world.subway.census()

  <div class="counts">
    <p class="head-count">
      <span><b>{@census.entered.with_commas()}</b>" entered"</span>
      "="
      <span><b>{@census.in_stations.with_commas()}</b>" in stations"</span>
      "+"
      <span><b>{@census.on_trains.with_commas()}</b>" on trains"</span>
      "+"
      <span><b>{@census.counted_out.with_commas()}</b>" counted out"</span>
    </p>
    <p class="endings">
      "Out:"
      <span><b>{@census.arrived.with_commas()}</b>" arrived"</span>
      "+"
      <span><b>{@census.gave_up.with_commas()}</b>" gave up"</span>
      "+"
      <span><b>{@census.cut_off.with_commas()}</b>" cut off"</span>
    </p>
  </div>
}
