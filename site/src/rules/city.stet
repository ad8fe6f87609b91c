// The places that a subway can serve, and the lines that it can have. The map is measured in paces,
// with y running down.
import shading { Vec2, vec2 }

pub type District = homes | offices | shops | stadium

pub table Place | title: Str     | district: District | x: F32 | y: F32 {
  alder_hill    | "Alder Hill"   | :homes             | 50     | 80
  millfield     | "Millfield"    | :homes             | 225    | 105
  union_square  | "Union Square" | :shops             | 400    | 190
  exchange      | "Exchange"     | :offices           | 620    | 300
  old_market    | "Old Market"   | :shops             | 800    | 385
  stadium       | "Stadium"      | :stadium           | 940    | 500
  northgate     | "Northgate"    | :homes             | 610    | 50
  foundry       | "Foundry"      | :offices           | 270    | 390
  saltmarsh     | "Saltmarsh"    | :homes             | 110    | 570
  weavers       | "Weavers"      | :homes             | 60     | 300
  cathedral     | "Cathedral"    | :shops             | 490    | 480
  university    | "University"   | :offices           | 790    | 130
  orchard       | "Orchard"      | :homes             | 350    | 620
  docks         | "Docks"        | :offices           | 690    | 590
  beacon        | "Beacon"       | :homes             | 965    | 245
}

pub fn Place.center(self) -> Vec2 { vec2(@x, @y) }

// There's at most one line of each color.
pub table LineId | title: Str | color: u32 {
  red            | "Red"      | 0xff5a68
  blue           | "Blue"     | 0x4aa3ff
  green          | "Green"    | 0x3ddc97
  violet         | "Violet"   | 0xb588ff
  silver         | "Silver"   | 0xc9d3e0
}

test "places are far enough apart for a train to run between them" {
  for a in Place.all {
    for b in Place.all { expect a == b or (a.center() - b.center()).length() > 170 }
  }
}
