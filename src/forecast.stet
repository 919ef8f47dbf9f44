// Runs a storm over a city, under one plan.
//
// Time passes in *spells* of ten seconds, each cut into steps that are short enough to be stable.
// Rain, drains, flood times and the books are dealt with once a spell, and all else at every step.
import ./city { City }
import ./packed_grid { PackedGrid }
import ./plan { Plan }
import ./series { ms_per_minute }
import ./storm { Storm }
import ./tiling { Threads }
import ./units { Depth }
import ./water { Water }

const spell_ms = 10_000

// All that the plans have in common. A cell is impassable once it's `flood_depth` deep.
pub data Scenario { city: City, starting_depths: PackedGrid?, storm: Storm, flood_depth: Depth }

// How the work is shared, which has no effect on the result.
pub data Sharing { threads: Threads, spells_per_redraw: Int where it > 0 }

// The plan has the record of what its pumps and gates did.
pub data Outcome { water: Water, plan: Plan }

pub fn run(scenario: Scenario, take plan: Plan, sharing: Sharing) -> Outcome {
  var water = Water(scenario.city, scenario.starting_depths), storm = copy scenario.storm
  storm.add_tides(edit water)
  for spell in 0..storm.minutes * ms_per_minute / spell_ms {
    if spell % sharing.spells_per_redraw == 0 { water.redraw(sharing.threads) }
    (start, end) = (spell * spell_ms, (spell + 1) * spell_ms)
    water.hold_tides(storm.tide_levels(start))
    var now = start
    while now < end {
      ms = even_step(end - now, storm.physics.longest_step(water.surface.deepest[0]))
      plan.operate(edit water, now, ms)
      storm.feed_rivers(edit water, now, ms)
      now += ms
      water.step(storm.physics.step(ms), if now < end { storm.tide_levels(now) } else { [] })
    }

    // A cell that flooded during the spell gets the time of its start, so a warning is never late.
    water.end_spell(storm.weather(start, spell_ms), scenario.flood_depth, i32(start / 1000))
  }

  Outcome { water, plan }
}

// Cuts the time that's left into equal steps, since a sliver of a step at its end would set up
// waves.
fn even_step(left: Int, longest: Int) -> Int {
  require left > 0, longest > 0
  claim 1 <= result <= min(left, longest)

  left.ceil_div(left.ceil_div(longest))
}
