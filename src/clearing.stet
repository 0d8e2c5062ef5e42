// How long each cell takes to clear, and how much time one layout saves against another.
import ./network { Link }

// Seconds since the dye's release.
pub type Time = Size

pub type Clearing =
  | dry  // It never holds any of the dock's water. Walls and the sea count as this too.
  | cut_off
  | stale
  | cleared(Time)

// What a run has seen of one cell.
pub data Watch {
  was_wet: Bool = false,
  is_rinsed: Bool = false,  // The last water that it held was clean.
  last_stale: Time = 0,
}

// Less water than this, in metres, is a film on the mud and not a stagnant pool. It's well above
// the 2 cm that the solver leaves behind, or a cell would look stale as it floods again.
const pool_depth = 0.1

pub fn Watch.observe(edit self, time: Time, depth: F64, is_dyed: Bool) {
  if depth < pool_depth { return }
  @was_wet = true
  @is_rinsed = not is_dyed
  if is_dyed { @last_stale = time }
}

// Whether the ground at one end of a link has to wait for the water at the other. The sea is never
// wet to a Watch, and nor is a cell that's mapped as dry.
spec fn waits_for(watches: [Watch], ground: Int, beside: Int) -> Bool {
  watches.get(ground) is some(one)
    and watches.get(beside) is some(other)
    and one.was_wet
    and not one.is_rinsed
    and other.was_wet
}

// Whether these cells include all that any of them waits for.
spec fn is_closed(group: [Size], watches: [Watch], links: [Link]) -> Bool {
  every link in links {
    (if group.has(link.from) and waits_for(watches, link.from, link.to) { group.has(link.to) })
      and (if group.has(link.to) and waits_for(watches, link.to, link.from) {
        group.has(link.from)
      })
  }
}

spec fn is_done_by(time: Int, group: [Size], watches: [Watch]) -> Bool {
  every cell, watch in watches {
    if group.has(cell) { watch.last_stale <= time }
  }
}

// No cell is held up beyond the slowest of those that it waits for, directly or in turn.
spec fn waits_no_further(before: [Watch], after: [Watch], links: [Link]) -> Bool {
  every group: List<Size> {
    every time: Size {
      if is_closed(group, before, links) and is_done_by(time, group, before) {
        is_done_by(time, group, after)
      }
    }
  }
}

// If either end of this link waits for the other, it's stale for at least as long.
spec fn has_waited(watches: [Watch], link: Link) -> Bool {
  every (ground, beside) in [(link.from, link.to), (link.to, link.from)] {
    if waits_for(watches, ground, beside) {
      watches[ground].last_stale >= watches[beside].last_stale
    }
  }
}

// Drying out isn't flushing. Ground that hasn't been rinsed is stale for as long as the water
// beside it, which is what the next high tide would cover it with. No wait crosses the sea,
// which takes all dye away, or a cell that never holds water.
pub fn extend_to_dry_ground(edit watches: [Watch], links: [Link]) {
  claim waits_no_further(old watches, watches, links)
  claim every link in links { has_waited(watches, link) }

  // All that changes is that some cells are stale for longer.
  claim every cell, before in old watches {
    watches[cell] == Watch { ..before, last_stale: watches[cell].last_stale }
      and watches[cell].last_stale >= before.last_stale
  }

  loop {
    var has_spread = false
    for link in links {
      if not watches[link.from].was_wet or not watches[link.to].was_wet { continue }
      for (ground, beside) in [(link.from, link.to), (link.to, link.from)] {
        time = watches[beside].last_stale
        if watches[ground].is_rinsed or watches[ground].last_stale >= time { continue }
        watches[ground].last_stale = time
        has_spread = true
      }
    }

    if not has_spread { return }
  }
}

// A cell clears when it's last stale, and not when it's first clean, since the ebb can bring old
// water back.
pub fn Watch.verdict(self, is_reached: Bool, horizon: Time) -> Clearing {
  claim (result is :cleared(_)) == (is_reached and @was_wet and @last_stale < horizon)
  claim if result is :cleared(time) { time == @last_stale }
  claim (result is :cut_off) == (@was_wet and not is_reached)

  if not @was_wet { return :dry }
  if not is_reached { return :cut_off }
  if @last_stale < horizon { :cleared(@last_stale) } else { :stale }
}

// Water that doesn't clear counts as stale for the whole study.
pub fn Clearing.time(self, horizon: Time) -> Time? {
  match self {
    :dry => none
    :cut_off | :stale => horizon
    :cleared(time) => min(time, horizon)
  }
}

// The seconds by which a cell is clear before the study ends.
pub spec fn time_clear(clearing: Clearing, horizon: Int) -> Int {
  if clearing is :cleared(time) { max(horizon - time, 0) } else { 0 }
}

// What one cell adds to a layout's score: how much longer it's clear than it was.
pub spec fn credit(before: [Clearing], after: [Clearing], cell: Int, horizon: Int) -> Int {
  (some(was), some(now)) = (before.get(cell), after.get(cell)) else return 0
  if was is :dry or now is :dry { 0 } else { time_clear(now, horizon) - time_clear(was, horizon) }
}

pub spec fn total_credit(before: [Clearing], after: [Clearing], horizon: Int) -> Int {
  range_list(0, after.size).sum(cell => credit(before, after, cell, horizon))
}

// A cell that's dry in either layout has no times to compare.
pub fn saving(before: Clearing, after: Clearing, horizon: Time) -> Int {
  // Only water that really clears earns credit, and only for clearing sooner.
  claim if result > 0 { after is :cleared(time) and result <= horizon - time }
  claim if before == after { result == 0 }
  claim if before is :cleared(was) and after is :cleared(now) and max(was, now) <= horizon {
    result == was - now
  }

  (some(was), some(now)) = (before.time(horizon), after.time(horizon)) else return 0
  was - now
}

// The seconds saved, added up over all cells. It's negative if the dock got worse.
pub fn total_saving(before: [Clearing], after: [Clearing], horizon: Time) -> Int {
  require before.size == after.size
  claim result == total_credit(before, after, horizon)

  // No layout is credited with more than the time for which its cells are really clear.
  claim result <= after.sum(each => time_clear(each, horizon))

  var total = 0
  for cell in 0..before.size {
    invariant total == range_list(0, cell).sum(done => credit(before, after, done, horizon))
    invariant total <= after[..cell].sum(each => time_clear(each, horizon))

    total += saving(before[cell], after[cell], horizon)
  }

  total
}
