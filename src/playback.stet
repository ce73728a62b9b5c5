// How fast the histories run, and which of them are showing.

pub type Lens = both | old_only | new_only

// These are in generations per second.
const speeds = [2, 5, 10, 20, 40]

pub type Gear = Size where it < speeds.size

pub data Playback { gear: Gear = 2, lens: Lens = :both }

pub fn Playback.speed(self) -> Int { speeds[@gear] }
pub fn Playback.slow_down(edit self) { @gear = max(@gear - 1, 0) }
pub fn Playback.speed_up(edit self) { @gear = min(@gear + 1, speeds.size - 1) }
pub fn Playback.change_lens(edit self) { @lens = Lens.all[(Int(@lens) + 1) % Lens.all.size] }
