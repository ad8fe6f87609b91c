// The places that a subway can serve, and the lines that it can have. The map is measured in paces,
// with y running down.
import shading { Vec2, vec2 }

// The part of the map that the places and their platforms lie in.
pub const map_center = vec2(440, 315)
pub const map_size = vec2(950, 700)

pub type District = homes | offices | shops | stadium

pub table Place | title: Str     | district: District | x: F32 | y: F32 {
  alder_hill    | "Alder Hill"   | :homes             | 40     | 60
  millfield     | "Millfield"    | :homes             | 212    | 85
  union_square  | "Union Square" | :shops             | 368    | 170
  exchange      | "Exchange"     | :offices           | 565    | 290
  old_market    | "Old Market"   | :shops             | 725    | 390
  stadium       | "Stadium"      | :stadium           | 785    | 555
  northgate     | "Northgate"    | :homes             | 550    | 50
  foundry       | "Foundry"      | :offices           | 235    | 360
  saltmarsh     | "Saltmarsh"    | :homes             | 70     | 540
  weavers       | "Weavers"      | :homes             | 40     | 255
  cathedral     | "Cathedral"    | :shops             | 425    | 465
  university    | "University"   | :offices           | 715    | 125
  orchard       | "Orchard"      | :homes             | 270    | 590
  docks         | "Docks"        | :offices           | 585    | 590
  beacon        | "Beacon"       | :homes             | 835    | 250
}

pub fn Place.center(self) -> Vec2 { vec2(@x, @y) }

// There's at most one line of each color.
pub table LineId | title: Str | color: u32 {
  red            | "Red"      | 0xff5a68
  blue           | "Blue"     | 0x4aa3ff
  green          | "Green"    | 0x3ddc97
  violet         | "Violet"   | 0xb588ff
  silver         | "Silver"   | 0xc9d3e0
}

test "places are far enough apart for a train to run between them" {
  for a in Place.all {
    for b in Place.all { expect a == b or (a.center() - b.center()).length() > 170 }
  }
}
