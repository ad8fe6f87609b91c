// How long a train stands. Its stop is counted in beats, and in each beat one person can pass each
// door. A door shuts at the first beat that nobody uses it, and the train goes when all are shut.
import ./sizes { door_count }

pub type Move = idle | off | on

pub data Doorway { off: Size = 0, on: Size = 0, is_open: Bool = true }

pub fn Doorway.passed(self) -> Int { @off + @on }

pub type Dwell { pub readonly doors: [Doorway; door_count], pub readonly beats: Size }
  // The train has stood for exactly as many beats as people have passed its busiest door.
  claim every door in @doors { door.passed() <= @beats }
  claim any door in @doors { door.passed() == @beats }
  // No open door has fallen behind.
  claim every door in @doors { not door.is_open or door.passed() == @beats }

pub fn Dwell.new() -> Dwell { Dwell { doors: [Doorway {}; door_count], beats: 0 } }

pub fn Dwell.is_over(self) -> Bool { @doors.all(door => not door.is_open) }

// Counts one beat's moves. A shut door has none.
pub fn Dwell.record(edit self, moves: [Move; door_count]) {
  require every door in 0..door_count { @doors[door].is_open or moves[door] == :idle }
  claim every door in 0..door_count {
    (before, now) = ((old @doors)[door], @doors[door])
    now.off == before.off + (if moves[door] == :off { 1 } else { 0 })
      and now.on == before.on + (if moves[door] == :on { 1 } else { 0 })
      and now.is_open == (moves[door] != :idle)
  }

  for door in 0..door_count {
    match moves[door] {
      :off => @doors[door].off += 1
      :on => @doors[door].on += 1
      :idle => @doors[door].is_open = false
    }
  }

  if moves.any(move => move != :idle) { @beats += 1 }
}
