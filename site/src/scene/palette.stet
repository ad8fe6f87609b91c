// The colors that mean something. The panel shows the same ones.
import shading { Rgb, smoothstep, srgb, step }
import ../rules/car { CarSize, seat_count }
import ../rules/city { LineId }
import ../rules/demand { Temper }
import ../rules/stop { Outlet }

pub const ground = srgb(0x0a0e1a)
pub const shadow = srgb(0x04060c)
pub const staircase = srgb(0xffe9b0)
pub const followed = srgb(0xc6ff4a)
pub const small_car_ends = srgb(0xeef3ff)

const line_colors = LineId.all.map(line => srgb(line.color))

pub fn of_line(line: LineId) -> Rgb { line_colors[Int(line)] }

pub fn of_outlet(outlet: Outlet) -> Rgb {
  if outlet is :line(line) { of_line(line) } else { staircase }
}

const planner = srgb(0xffffff)
const stroller = srgb(0x5fe3ff)
const loner = srgb(0xe58cff)

pub table of_temper(temper: Temper) -> Rgb {
  :planner  => planner
  :stroller => stroller
  :loner    => loner
}

const empty_car = srgb(0x6683b8)
const seated_car = srgb(0x3fb6b2)
const standing_car = srgb(0xffc04a)
const packed_car = srgb(0xff3d2e)

// A car is cool while it has seats, turns amber once people have to stand, and is red when full.
pub fn of_load(load: F32, size: CarSize) -> Rgb {
  empty_car
    .mix(seated_car, smoothstep(1, seat_count - 1, load))
    .mix(standing_car, step(seat_count + 0.5, load))
    .mix(packed_car, smoothstep(seat_count + 2, F32(size.capacity - 1), load))
}
