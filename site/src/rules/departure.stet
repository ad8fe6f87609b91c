// A train as it leaves a platform, and the record of those that have left.
import shading { mix }
import ./car { CarSize, most_aboard }
import ./routes { Heading }
import ./sizes { CarNumber, car_count }

// How far each train after the first moves what's usual toward its own figures.
const latest_train_share: F32 = 0.45

// `car_size` is the one that its line runs, and it `stood` for this many seconds.
pub data Departure { heading: Heading, loads: [Size; car_count], car_size: CarSize, stood: F32 }

// How full each car has lately been on leaving, which the regulars know, and how long trains stand.
pub data Usual { loads: [F32; car_count] = [0; car_count], seconds: F32 = 0 }

pub fn Usual.load_of(self, number: CarNumber) -> Size {
  @loads[number].round().to_int_clamped(0, most_aboard)
}

// All the trains added up: their loads, how long they stood, and how many times they left someone
// behind.
pub data Totals {
  trains: Int = 0,
  loads: [Int; car_count] = [0; car_count],
  seconds: F64 = 0,
  left_behind: Int = 0,
}

// The trains that have left one side of a platform.
pub data PastTrains { usual: Usual = Usual {}, totals: Totals = Totals {} }

// The first train is all that there is to go by, so its figures are taken whole.
pub fn PastTrains.add(edit self, departure: Departure) {
  @usual.learn(departure, if @totals.trains == 0 { 1 } else { latest_train_share })
  @totals.add(departure)
}

fn Usual.learn(edit self, departure: Departure, share: F32) {
  for number, edit usual in @loads { usual = mix(usual, F32(departure.loads[number]), share) }
  @seconds = mix(@seconds, departure.stood, share)
}

fn Totals.add(edit self, departure: Departure) {
  @trains += 1
  for number, edit total in @loads { total += departure.loads[number] }
  @seconds += F64(departure.stood)
}
