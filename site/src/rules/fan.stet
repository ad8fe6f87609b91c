// Where people stand while they wait for a door.
import math { pi }
import shading { Vec2, clamp, direction, fract, mix, sqrt, vec2 }
import ./rider { side_of, sill }
import ./routes { Heading }
import ./site { platform_edge }
import ./sizes { Door, platform_length }

// A queue is a fan that opens from its door, and grows just enough to give each person room.
// Steps of the golden ratio spread people evenly around it.
pub fn spot(heading: Heading, door: Door, ahead: Int, ticket: Size) -> Vec2 {
  side = side_of(heading)
  bearing = fract(F32(ticket % 256) * 0.618034)
  reach = direction(mix(0.17, 0.83, bearing) * pi) * (1.2 + 2 * sqrt(F32(ahead) + 0.4))
  spot = sill(door, side) + vec2(reach.x, -side * reach.y)
  vec2(clamp(spot.x, 0, platform_length), clamp(spot.y, 1 - platform_edge, platform_edge - 1))
}
