// The sizes that every train and platform share, in whole paces.

pub const car_count = 5
pub const doors_per_car = 2
pub const door_count = car_count * doors_per_car
pub const door_spacing = 8
pub const car_length = doors_per_car * door_spacing
pub const platform_length = car_count * car_length

// Doors, cars and places on a platform all count from the end that's nearer the start of the line,
// whichever way the train is going. So a rider gets off at the same `Along` as they got on.
pub type Door = Int where 0 <= it < door_count
pub type CarNumber = Int where 0 <= it < car_count
pub type Along = Int where 0 <= it <= platform_length

pub fn door_position(door: Door) -> Along { door * door_spacing + door_spacing / 2 }

pub fn car_of(door: Door) -> CarNumber { door / doors_per_car }

expect door_position(0) == 4 and door_position(9) == 76
expect car_of(1) == 0 and car_of(2) == 1 and car_of(9) == 4
