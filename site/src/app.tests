import test_tabs { open_tab, wait }
import ./page_helpers { brightest_near, brightness, color_at, on_platform, open_map }

import ./rules/plan

with test_tabs

test "the map has its tracks, platforms, staircases and passages" {
  set_time_limit(120s)
  tab = open_map()
  expect brightness(color_at(tab, vec2(150, 170))) < 110

  // Trains hide some of the rail.
  beside_platforms = plan.opening().stops_of(:red).map(stop => stop.site.to_map(vec2(40, -17)))
  rails = beside_platforms.map(at => brightest_near(tab, at))
  expect rails.count(rail => rail.r > 130 and rail.r > 2 * rail.g) >= 3

  expect 90 < brightness(color_at(tab, on_platform(:green, :university, 70, 6))) < 150
  stairs = brightest_near(tab, on_platform(:red, :millfield, 40, 0))
  expect stairs.r > 200 and stairs.r > stairs.b + 30

  (mouth, _) = plan.opening().passage(:exchange, :red, :green) else panic("they meet")
  ring = brightest_near(tab, mouth)
  expect ring.g > 180 and ring.r < 110
}

test "a platform is worn bright where people wait, and not where nobody does" {
  set_time_limit(120s)
  tab = open_map()

  // No train goes back from the first stop, so one side of its platform is never used.
  worn = List.filled_by(8, k => color_at(tab, on_platform(:red, :alder_hill, F32(k + 4), 6)))
  expect worn.count(it => it.r > 200 and it.g > 150 and it.r > it.b + 40) >= 3
  expect brightness(color_at(tab, on_platform(:red, :alder_hill, 50, -7))) < 130
}

test "the page says when it has no GPU" {
  expect open_tab("/").is_visible("This page needs WebGPU.")
}

test "the map comes back after the GPU is lost" {
  set_time_limit(120s)
  tab = open_map()
  tab.lose_gpu(missing_for: 1s)
  wait(3s)
  expect brightest_near(tab, on_platform(:red, :millfield, 40, 0)).r > 200
}
