// Free play's map: whether it's open, how far it looks ahead, and what has been worked out.
import ./flip_map { FlipMap }
import ./grid { Cell }
import ./history { History }

// These are in generations, in the order that the player goes through them.
const look_aheads = [100, 400, 25]

// How many cells times generations the map works through between looks at the keyboard. This takes
// about 10 ms, which leaves a much slower machine time to answer a key in a quarter of a second.
const work_per_slice = 1_000_000

type LookAheadChoice = Size where it < look_aheads.size

pub type MapView {
  pub readonly is_open: Bool = false,
  pub readonly look_ahead: LookAheadChoice = 0,
  // This is remembered while the map is closed.
  pub readonly last: FlipMap? = none,
}

pub fn MapView.new() -> MapView { MapView {} }

// An open map is about the old history's present.
pub spec fn MapView.is_current(self, history: History) -> Bool {
  if @is_open {
    @last is some(map)
      and map.start.value == history.now.value
      and map.rule == history.rule
      and map.look_ahead == look_aheads[@look_ahead]
  }
}

// The last map is only dropped while the map is open, and for one of other cells, another rule or
// another look-ahead.
pub spec fn MapView.remembers(self, before: MapView) -> Bool {
  @last == before.last
    or (@is_open
      and @last is some(map)
      and if before.last is some(dropped) {
        not map.is_about(dropped.start.value, dropped.rule, dropped.look_ahead)
      })
}

pub fn MapView.shown(self) -> read FlipMap? {
  if @is_open and @last is some(map) { map } else { none }
}

pub fn MapView.open(edit self, history: History) {
  @is_open = true
  @follow(history)
}

pub fn MapView.close(edit self) { @is_open = false }

pub fn MapView.change_look_ahead(edit self, history: History) {
  @look_ahead = (@look_ahead + 1) % look_aheads.size
  @follow(history)
}

// Begins an open map again, unless its cells, rule and look-ahead are still the right ones.
pub fn MapView.follow(edit self, history: History) {
  claim @is_current(history) and @remembers(old self)
  claim @is_open == old @is_open and @look_ahead == old @look_ahead
  claim if (old self).is_current(history) { self == old self }

  if not @is_open { return }

  look_ahead = look_aheads[@look_ahead]
  if @last is some(map) and map.is_about(history.now.value, history.rule, look_ahead) { return }
  @last = FlipMap.new(history.now, history.rule, look_ahead)
}

// Works out a little more of an open map, around the cursor.
pub fn MapView.work(edit self, cursor: Cell) {
  if not @is_open { return }

  edit map = @last else return
  grid = map.start.value
  map.work(cursor, work_per_slice.ceil_div(grid.width * grid.height))
}
