// Runs a storm over a city, under each plan.
//
// Time passes in *spells* of ten seconds, each cut into steps that are short enough to be stable.
// Rain, drains, flood times, closures and the books are dealt with once a spell, and all else at
// every step.
import ./city { City }
import ./closures { first_closing, spell_seconds }
import ./packed_grid { PackedGrid }
import ./plan { Plan }
import ./road { Flood }
import ./series { ms_per_minute }
import ./storm { Storm }
import ./streets { Street }
import ./surface { Surface, Variant, Variants, first, has, max_variants, members, only }
import ./tiling { Threads }
import ./units { Depth }
import ./watch { Watch, Watchlist, all_agree, all_follow }
import ./water { ParkedWater, TooDeep, Water }

const spell_ms = spell_seconds * 1000

// All that the plans have in common. A cell is impassable once it's `flood_depth` deep.
pub data Scenario {
  city: City,
  starting_depths: PackedGrid?,
  storm: Storm,
  flood_depth: Depth where it > 0,
  watchlist: Watchlist = Watchlist.empty(),
}

// How the work is shared, which has no effect on the result.
pub data Sharing { threads: Threads, spells_per_redraw: Int where it > 0 }

// The plan has the record of what its pumps and gates did.
pub data Outcome { water: Water, plan: Plan, watch: Watch }

// Whether each street first closed when its cells' flood times say.
pub spec fn Outcome.agrees(self, streets: [Street]) -> Bool {
  @watch.streets.size == streets.size and every at in 0..streets.size {
    streets[at].road.closes_with_cells(
      first_closing(@watch.streets[at].timeline.closures),
      @water.surface,
      first(@water.surface.variants),
    )
  }
}

// Runs one plan by itself.
pub fn run(scenario: Scenario, take plan: Plan, sharing: Sharing) -> Outcome {
  claim if succeeds { result.agrees(scenario.watchlist.streets) }

  var party = Party(scenario, [plan], sharing), parked = List<Parked>()
  party.finish(0, edit parked)
}

// Gives each plan's outcome in turn. They're the same as `run` would give, but plans are run
// together for as long as their steps are the same length, and so share most of that work.
pub type Forecasts {
  scenario: read Scenario,
  plans: [Plan],
  sharing: Sharing,
  done: Size = 0,
  parked: List<Parked> = [],
}
  claim every parked in @parked {
    parked.agrees(@scenario.watchlist.streets, @scenario.flood_depth)
  }

pub spec fn Forecasts.streets(self) -> [Street] { @scenario.watchlist.streets }

pub fn Forecasts.new(scenario: Scenario, plans: [Plan], take sharing: Sharing) -> Forecasts {
  claim identical(result.streets(), scenario.watchlist.streets)

  Forecasts { scenario, plans, sharing }
}

pub fn Forecasts.next(edit self) -> Outcome {
  require @done < @plans.size
  claim if succeeds { result.agrees(@streets()) }

  (number, variant) = (@done, @done % max_variants)
  @done += 1
  party = if variant == 0 {
    Party(@scenario, @plans[number..].first_items(max_variants), @sharing)
  } else if @parked.find_where(parked => has(parked.variants(), variant)) is some(at) {
    Parked { water, storm, plans, watches, now, origin } = @parked.remove(at)
    resumed = water.resume()
    proof watch.all_agree_within_a_spell(
      watches,
      @streets(),
      origin,
      resumed.surface,
      @scenario.flood_depth,
      spell_start(now),
    )
    Party {
      water: resumed,
      storm,
      plans,
      watches,
      watchlist: @scenario.watchlist,
      flood_depth: @scenario.flood_depth,
      sharing: @sharing,
      now,
    }
  } else {
    return run(@scenario, @plans[number], @sharing)
  }

  was_alone = party.variants() == only(variant)
  party.finish(variant, edit @parked) catch TooDeep(e) {
    if was_alone { fail e }

    // The water may have been another plan's, so each of the party starts again by itself.
    run(@scenario, @plans[number], @sharing)
  }
}

// Plans that have taken the same steps so far. `plans` and `watches` are by Variant.
type Party {
  water: Water,
  storm: Storm,
  plans: List<Plan>,
  watches: List<Watch>,
  watchlist: read Watchlist,
  flood_depth: Depth where it > 0,
  sharing: Sharing,
  now: Size = 0,
}

// In seconds.
spec fn spell_start(now: Size) -> Int { now / spell_ms * spell_seconds }

// Whether each plan's streets have so far closed when their cells' flood times say.
spec fn Party.agrees(self) -> Bool {
  all_agree(@watches, @watchlist.streets, @water.surface, @flood_depth, spell_start(@now))
}

// Whether that's still so, after a change that took no time.
proof fn stays_agreed(before: Party, after: Party) {
  require before.agrees(), after.water.surface.has_times_of(before.water.surface)
  require identical(after, Party {
    ..before,
    water: after.water,
    storm: after.storm,
    plans: after.plans,
    now: after.now,
  })

  require after.variants() & ~before.variants() == 0,
    spell_start(after.now) == spell_start(before.now)
  claim after.agrees()

  watch.all_agree_within_a_spell(
    after.watches,
    after.watchlist.streets,
    before.water.surface,
    after.water.surface,
    after.flood_depth,
    spell_start(after.now),
  )
}

type Parked {
  water: ParkedWater,
  storm: Storm,
  plans: List<Plan>,
  watches: List<Watch>,
  now: Size,
  origin: ProofOnly<Surface>,  // The one that they left.
}

spec fn Parked.agrees(self, streets: [Street], flood_depth: Depth) -> Bool {
  all_agree(@watches, streets, @origin, flood_depth, spell_start(@now))
    and @water.surface.has_times_of(@origin)
    and @variants() & ~@origin.variants == 0
}

fn Parked.variants(self) -> Variants { @water.surface.variants() }

fn Party.new(scenario: Scenario, plans: [Plan], sharing: Sharing) -> Party {
  claim if succeeds { result.agrees() }

  var water = Water(scenario.city, scenario.starting_depths)
  scenario.storm.add_tides(edit water)
  water.branch(u8((1 << plans.size) - 1))
  var party = Party {
    water,
    storm: scenario.storm,
    plans,
    watches: List.filled(plans.size, Watch(scenario.watchlist)),
    watchlist: scenario.watchlist,
    flood_depth: scenario.flood_depth,
    sharing,
  }

  proof watch.all_agree_at_first(
    party.watches, party.watchlist.streets, party.water.surface, party.flood_depth,
  )
  party.begin_spell()
  party
}

fn Party.variants(self) -> Variants { @water.surface.variants }

// Runs to the end of the storm for one plan, and parks the others where they part from it.
fn Party.finish(take self, wanted: Variant, edit parked: List<Parked>) -> Outcome {
  spec streets = old @watchlist.streets
  spec flood_depth = old @flood_depth

  proved require @agrees(), every other in parked { other.agrees(streets, flood_depth) }
  claim every other in parked { other.agrees(streets, flood_depth) }
  claim if succeeds { result.agrees(streets) }

  while @now < @storm.minutes * ms_per_minute {
    // Closures and flood times agree after every step, for the plans that are waiting too.
    invariant @agrees(), every other in parked { other.agrees(streets, flood_depth) }

    ms = @step_length(wanted)
    var leaving: Variants = 0
    for variant in members(@variants() & ~only(wanted)) {
      if @step_length(variant) != ms { leaving |= only(variant) }
    }

    @park(leaving, edit parked)
    @advance(ms)
  }

  @park(@variants() & ~only(wanted), edit parked)
  Outcome { plan: @plans[wanted], watch: @watches[wanted], water: take @water }
}

fn Party.park(edit self, leaving: Variants, edit parked: List<Parked>) {
  proved require @agrees(), every other in parked { other.agrees(@watchlist.streets, @flood_depth) }
  claim @agrees() and every other in parked { other.agrees(@watchlist.streets, @flood_depth) }
  claim @variants() == (old self).variants() & ~leaving

  if leaving == 0 { return }
  origin: ProofOnly<Surface> = proof_only(@water.surface)
  water = @water.park(leaving)
  proof stays_agreed(old self, self)
  parked.push(Parked { water, storm: @storm, plans: @plans, watches: @watches, now: @now, origin })
}

fn Party.begin_spell(edit self) {
  proved require @agrees()
  claim @agrees() by { stays_agreed(old self, self) }

  if @now / spell_ms % @sharing.spells_per_redraw == 0 { @water.redraw(@sharing.threads) }
  @water.hold_tides(@storm.tide_levels(@now))
}

fn Party.step_length(self, variant: Variant) -> Int {
  even_step(
    spell_ms - @now % spell_ms,
    @storm.physics.longest_step(@water.surface.deepest[variant]),
  )
}

// Takes a step. If that was a spell's last, it ends the spell and begins the next.
fn Party.advance(edit self, ms: Int) {
  proved require 0 < ms <= spell_ms - @now % spell_ms, @agrees()
  claim if succeeds { @agrees() }

  // There's one step, of this length, and it comes before any rain.
  claim if succeeds { @now == old @now + ms and Party.step.calls.size == 1 }
  claim before Party.step(party, length) {
    identical(party, old self) and length == ms and Water.end_spell never called
  }

  claim never uses Plan.begin_step except [Party.step]
  claim never uses Water.step except [Party.step]
  claim never uses Plan.end_step except [Party.step]

  // No step runs past the end of a spell, and no cell gets a later time than any step in its spell.
  claim if succeeds {
    (Water.end_spell called) == (@now / spell_ms > old @now / spell_ms)
  }

  claim before Water.end_spell(_, _, depth, time) {
    depth == old @flood_depth and time * 1000 == old @now - old @now % spell_ms
  }

  // Streets and places are looked at once in each spell, after its rain.
  claim if succeeds { Party.watch_spell.calls.size == Water.end_spell.calls.size }
  claim before Party.watch_spell(_) {
    Water.end_spell returned _ and Party.begin_spell never called
  }

  @step(ms)
  if @now % spell_ms != 0 {
    proof stays_agreed(old self, self)
    return
  }

  proof watch.all_agree_within_a_spell(
    @watches,
    @watchlist.streets,
    old @water.surface,
    @water.surface,
    @flood_depth,
    spell_start(old @now),
  )
  @end_spell()
  if @now < @storm.minutes * ms_per_minute { @begin_spell() }
}

fn Party.step(edit self, ms: Int) {
  proved require 0 < ms <= spell_ms
  claim @water.surface.has_times_of(old @water.surface)

  // The time passes, the water moves, and each plan's pumps and gates work for all of it, once.
  claim if succeeds { @now == old @now + ms and Water.step.calls.size == 1 }
  claim before Plan.begin_step(_, _, now, length, which) {
    now == old @now and length == ms and Plan.begin_step(variant: which) never called
  }

  // Gauges see the water that the step will move, with all that the rivers bring for it.
  claim before Plan.begin_step(_, _, now, length, _) {
    Storm.feed_rivers(now: now, ms: length) returned _
  }

  // Every plan begins the step before the water moves, and ends it afterward.
  claim before Water.step(_, _, _) {
    every which in 0..max_variants {
      if has((old self).variants(), which) { Plan.begin_step(variant: which) returned _ }
    }
  }

  claim if succeeds {
    every which in 0..max_variants {
      if has((old self).variants(), which) { Plan.end_step(variant: which) returned _ }
    }
  }

  claim before Plan.end_step(_, _, _, _) { Water.step returned _ and Water.end_spell never called }

  // Each plan works on its own water.
  claim before Plan.begin_step(plan, _, _, _, variant) {
    variant < (old @plans).size and identical(plan, (old @plans)[variant])
  }

  @storm.feed_rivers(edit @water, @now, ms)
  for variant in 0..max_variants {
    // No plan is changed before its own turn.
    invariant every later in variant..@plans.size { identical(@plans[later], (old @plans)[later]) }

    if has(@variants(), variant) { @plans[variant].begin_step(edit @water, @now, ms, variant) }
  }

  @now += ms
  @water.step(@storm.physics.step(ms), @storm.tide_levels(@now))
  for variant in 0..max_variants {
    if has(@variants(), variant) { @plans[variant].end_step(edit @water, ms, variant) }
  }
}

// Lets the spell's rain fall and its drains work, and then records what it flooded.
fn Party.end_spell(edit self) {
  proved require @now >= spell_ms, @now % spell_ms == 0
  proved require all_agree(
    @watches,
    @watchlist.streets,
    @water.surface,
    @flood_depth,
    spell_start(@now) - spell_seconds,
  )
  claim if succeeds { @agrees() }

  // A cell that flooded during the spell gets the time of its start, so a warning is never late.
  start = @now - spell_ms
  time = i32(start / 1000)
  @water.end_spell(@storm.weather(start, spell_ms), @flood_depth, time)
  spec timed = @water.surface
  @watch_spell()
  proof watch.all_agree_after_a_spell(
    old @watches,
    @watches,
    @watchlist.streets,
    old @water.surface,
    timed,
    @flood_depth,
    time,
  )
  proof watch.all_agree_within_a_spell(
    @watches,
    @watchlist.streets,
    timed,
    @water.surface,
    @flood_depth,
    spell_start(@now),
  )
}

fn Party.watch_spell(edit self) {
  claim @water.surface.has_depths_of(old @water.surface)
  claim @water.surface.has_times_of(old @water.surface)
  claim all_follow(@watches, old @watches, @watchlist.streets, old @water.surface, @flood_depth)

  // Each plan's record goes by its own water, and no peak is restarted before it's been seen.
  claim before Watch.add_spell(watch, _, flood) {
    flood.variant < (old @watches).size
      and identical(watch, (old @watches)[flood.variant])
      and identical(flood.surface, old @water.surface)
      and flood.flood_depth == old @flood_depth
  }

  claim Watch.add_spell.calls.size == (old self).variants().count_ones()

  for variant in 0..max_variants {
    if not has(@variants(), variant) { continue }
    flood = Flood { surface: @water.surface, variant, flood_depth: @flood_depth }
    @watches[variant].add_spell(@watchlist, flood)
  }

  @water.restart_peaks(@watchlist.patches)
}

// Cuts the time that's left into equal steps, since a sliver of a step at its end would set up
// waves.
fn even_step(left: Int, longest: Int) -> Int {
  require left > 0, longest > 0
  claim 1 <= result <= min(left, longest)

  left.ceil_div(left.ceil_div(longest))
}
