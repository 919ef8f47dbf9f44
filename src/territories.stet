// Which thread has which patch, and the passes that threads make over them.
part of surface

// What all threads may read during a step. `borders` has a list for each territory, in its order.
type Directory {
  ground: Frozen<PackedGrid>,
  blank: Patch,  // This stands in for an untouched patch, and the one after a territory's last.
  tiling: Tiling,
  neighbors: List<Neighbors>,
  states: List<PatchState>,
  borders: List<List<Borders>>,
}

// A patch isn't built until something wakes it. It's awake in all variants or in none.
type PatchState = untouched | asleep(Versions) | awake(Seats)

// One patch, as each group of variants has it.
type Versions = List<Holding>

// These are by Variant, and those that share a patch have the same seat.
type Seats = [Seat; max_variants]
data Seat { territory: Size, slot: Size }

const dry_borders: Borders = [dry_edge; 4]

type Holding { variants: Variants, id: PatchId, patch: Patch, tidal: List<TidalCell> = [] }

data TidalCell { x: Offset, y: Offset, ground: Height, tide: Size }

type Territory { holdings: List<Holding> = [], report: Report = Report {} }

// What a thread found in its last pass over its patches.
type Report {
  to_wake: List<PatchId> = [],
  deepest: [Depth; max_variants] = [0; max_variants],
  sea: [Exchange; max_variants] = [Exchange {}; max_variants],
  tallies: [Tally; max_variants] = [Tally { rained: 0, drained: 0, stored: 0 }; max_variants],
}

inline fn Report.note_depth(edit self, variants: Variants, depth: Depth) {
  for variant in members(variants) { @deepest[variant] = max(@deepest[variant], depth) }
}

// What a pass does to each patch that's awake, before it posts that patch's borders.
type Job =
  | post
  | hold_tides(levels: [Height])
  | step(Step, is_deep: Bool, next_tides: [Height])
  | end_spell(Weather, flood_depth: Depth, time: i32)
  | restart_peaks(among: read Set<PatchId>)

simd fn Territory.run(edit self, job: Job, directory: Directory, edit posted: List<Borders>) {
  claim @has_done(old self, job, directory, posted)

  posted.truncate(@holdings.size)
  posted.grow_to(@holdings.size, dry_borders)
  @report = Report {}
  var scratch = Scratch()
  for slot in 0..@holdings.size {
    invariant every later in slot..@holdings.size {
      identical(@holdings[later], (old @holdings)[later])
    }

    invariant every done in 0..slot {
      @holdings[done].has_done((old @holdings)[done], job, directory)
    }

    invariant every done in 0..slot { @holdings[done].patch.has_borders(posted[done]) }
    invariant every done in 0..slot {
      directory.will_wake(@holdings[done].id, posted[done], @report.to_wake)
    }

    if slot + 1 < @holdings.size {
      // Some of the next halo may be in another core's cache.
      directory.halo(@holdings[slot + 1]).prefetch()
      @holdings[slot].run(job, directory, @holdings[slot + 1].patch, edit scratch, edit @report)
    } else {
      @holdings[slot].run(job, directory, directory.blank, edit scratch, edit @report)
    }

    directory.post_borders(@holdings[slot], edit posted[slot], edit @report.to_wake)
  }
}

simd fn Holding.run(
  edit self,
  job: Job,
  directory: Directory,
  upcoming: Patch,
  edit scratch: Scratch,
  edit report: Report,
) {
  claim @has_done(old self, job, directory)

  match job {
    :post => {}
    :hold_tides(levels) => @hold_tides(levels, edit report)
    :step(step, is_deep, next_tides) => {
      halo = directory.halo(self)
      if is_deep { @patch.allow_for_depth(directory.ground.value, halo) }
      report.note_depth(@variants, @patch.step(step, halo, edit scratch, upcoming))
      spec stepped = @patch
      prove stepped.is_after_step(old @patch, directory.halo_of(@id, leader_of(@variants)), step)
      if not (next_tides.is_empty() or @tidal.is_empty()) { @hold_tides(next_tides, edit report) }
    }
    :end_spell(weather, flood_depth, time) => {
      found = @patch.end_spell(weather, flood_depth, time)
      report.note_depth(@variants, found.deepest)
      rained = @patch.open_cells * weather.rain
      report.tally(@variants, Tally { rained, drained: found.drained, stored: @patch.stored() })
    }
    :restart_peaks(among) => if among.has(@id) { @patch.restart_peaks() }
  }
}

fn Report.tally(edit self, variants: Variants, more: Tally) {
  for variant in members(variants) {
    edit tally = @tallies[variant]
    tally.rained += more.rained
    tally.drained += more.drained
    tally.stored += more.stored
  }
}

fn Holding.hold_tides(edit self, levels: [Height], edit report: Report) {
  // All that the patch gains or loses is booked to the sea, in just the variants that share it.
  claim every variant in 0..max_variants {
    report.sea[variant].net()
      == (old report.sea)[variant].net()
        + if has(@variants, variant) { @patch.water() - old @patch.water() } else { 0 }
  }

  claim @version().is_after_tides((old self).version())

  if @tidal.is_empty() { return }
  var sea = Exchange {}, deepest: Depth = 0
  for cell in @tidal {
    invariant sea.net() == @patch.water() - old @patch.water()

    depth = max(levels[cell.tide] - cell.ground, 0) * units_per_mm
    rise = depth - @patch.depth_at(cell.x, cell.y)
    @patch.set_depth(cell.x, cell.y, depth)
    sea.came_in += max(rise, 0)
    sea.went_out += max(-rise, 0)
    deepest = max(deepest, depth)
  }

  report.note_depth(@variants, deepest)
  for variant in 0..max_variants {
    if has(@variants, variant) { report.sea[variant].add(sea) }
  }
}

// Has the threads do a job in their territories, and then wakes the patches that water has reached.
fn Surface.sweep(edit self, job: Job) {
  spec was_ready = (old self).is_seated() and sleepers_rest(old @directory.states)
  claim if was_ready { @is_sound() }
  claim if was_ready and (job is not :step(_, _, _) or (old self).is_agreed()) {
    @has_done(old self, job)
  }

  run_all(job, @directory, edit @territories, edit @next_borders)
  swap(edit @directory.borders, edit @next_borders)
  for territory in @territories {
    for variant in members(@variants) {
      @deepest[variant] = max(@deepest[variant], territory.report.deepest[variant])
      @sea[variant].add(territory.report.sea[variant])
    }
  }

  reached = all_to_wake(@territories)
  spec swept = self
  proof if was_ready { sweeping_does_its_job(old self, self, job, reached) }
  @wake_each(reached)
  proof if was_ready {
    waking_makes_alert(swept, self, reached)
    if swept.has_done(old self, job) { job_stays_done(old self, swept, self, job) }
  }
}

// Each patch comes with the territory that asked for it.
fn all_to_wake(territories: [Territory]) -> List<(PatchId, Size)> {
  claim every territory in territories {
    every id in territory.report.to_wake { is_listed(result, id) }
  }

  var all = List<(PatchId, Size)>()
  for at, territory in territories { add_all(edit all, territory.report.to_wake, at) }

  all
}

fn add_all(edit all: List<(PatchId, Size)>, ids: [PatchId], territory: Size) {
  claim every id: PatchId {
    if is_listed(old all, id) or ids.has(id) { is_listed(all, id) }
  }

  for id in ids { all.push((id, territory)) }
}

fn Surface.wake_each(edit self, wanted: [(PatchId, Size)]) {
  claim if (old self).is_seated() { @is_rearranged(old self) }
  claim every id in 0..@directory.states.size {
    @directory.states[id] is :awake(_)
      or (not is_listed(wanted, id)
        and identical(@directory.states[id], (old @directory.states)[id]))
  }

  for (id, territory) in wanted { _ = @wake(id, territory) }
}

fn run_all(
  job: Job,
  directory: Directory,
  edit territories: [Territory],
  edit posted: [List<Borders>],
) {
  require posted.size == territories.size
  claim every at in 0..territories.size {
    territories[at].has_done((old territories)[at], job, directory, posted[at])
  }

  parallel.each_index(territories.size, at => {
    territories[at].run(job, directory, edit posted[at])
  })
}

// Puts dry patches to sleep, and shares the rest among this many territories, by their work.
pub fn Surface.redraw(edit self, territories: Size) {
  require territories > 0

  // Every variant's patches are as they were, to the last depth, peak, time and current.
  claim if (old self).is_sound() { @is_sound() and @is_like(old self) }
  claim if (old self).is_sound() { @has_times_of(old self) }

  restless = @restless_patches()
  @unseat_all(territories)
  spec unseated = self
  if @variants.count_ones() > 1 {
    rejoin_all(edit @directory.states)
    proof if (old self).is_sound() { rejoining_keeps_seats(unseated, self, restless) }
  }

  @share_out(restless)
  proof if (old self).is_sound() { likeness_keeps_times(old self, self) }
}

// Returns the patches that may not sleep, in order.
fn Surface.restless_patches(self) -> List<PatchId> {
  claim if @is_sound() { @rests_outside(result) }

  var ids = List<PatchId>()
  for at, territory in @territories {
    invariant every done in 0..at { rest_or_are_in(@territories[done].holdings, ids) }

    for holding in territory.holdings {
      if not @directory.may_sleep(holding) { ids.push(holding.id) }
    }
  }

  prove if @is_sound() { @rests_outside(ids) }
  in_order(ids)
}

fn in_order(take ids: List<PatchId>) -> List<PatchId> {
  claim every id in old ids { result.has(id) }

  ids.sort()
  ids.dedup()
  ids
}

fn Directory.may_sleep(self, holding: Holding) -> Bool {
  claim if result { is_at_rest(holding.version()) }

  holding.tidal.is_empty()
    and holding.patch.is_at_rest()
    and members(holding.variants).all(variant => @halo_in(variant, holding.id).is_dry())
}

// Puts every patch to sleep for the moment, and leaves this many empty territories.
fn Surface.unseat_all(edit self, count: Size) {
  claim @is_all_asleep() or not (old self).is_seated()
  claim if (old self).is_seated() { @is_seated() and @has_versions_of(old self) }

  territories = replace(edit @territories, List.filled(count, Territory {}))
  @directory.borders = List.filled(count, List<Borders>())
  @next_borders = List.filled(count, List<Borders>())
  proof if (old self).is_seated() { unseating_begins(old self) }
  for at, territory in take territories {
    lay_down_all(edit @directory.states, take territory.holdings, proof_only((old self, at)))
  }

  proof if (old self).is_seated() { unseating_ends(old self, self) }
}

// `origin` is the surface and the territory that they come from.
fn lay_down_all(
  edit states: [PatchState],
  take holdings: List<Holding>,
  origin: ProofOnly<(Surface, Int)>,
) {
  spec before = origin.0
  spec at = origin.1
  spec is_next = before.is_seated()
    and 0 <= at < before.territories.size
    and identical(old holdings, before.territories[at].holdings)
    and are_unseated(old states, before, at, 0)
  claim if is_next { are_unseated(states, before, at + 1, 0) }

  for slot, holding in take holdings {
    // Each patch has got back the versions that sat before this slot, and no others.
    invariant if is_next { are_unseated(states, before, at, slot) }

    spec earlier = states
    states[holding.id].lay_down(holding)
    proof if is_next { unseats_one(earlier, states, before, at, slot) }
  }

  proof if is_next { unseats_a_territory(states, before, at) }
}

fn PatchState.lay_down(edit self, take holding: Holding) {
  claim @has_taken(old self, old holding)

  if edit self is :asleep(versions) { versions.push(holding) } else { self = :asleep([holding]) }
}

// Wakes these patches, and gives each territory an equal share of their work.
fn Surface.share_out(edit self, ids: [PatchId]) {
  claim if (old self).is_seated() and (old self).rests_outside(ids) {
    @is_sound() and @keeps(old self)
  }

  work = ids.map(id => @directory.states[id].work())
  all_work = work.sum()
  var work_before = 0
  for at, id in ids {
    invariant if (old self).is_seated() { @is_seated() and @keeps(old self) }

    _ = @wake(id, owner(work_before, all_work, @territories.size))
    work_before += work[at]
  }

  spec woken = self
  proof if (old self).is_seated() and (old self).rests_outside(ids) {
    only_the_resting_sleep(self, ids)
  }

  @sweep(:post)
  prove if @has_done(woken, :post) { @keeps(woken) }
}

fn PatchState.work(self) -> Size {
  :asleep(versions) = self else panic("a patch is asleep until it's shared out")
  versions.sum(holding => holding.patch.work())
}

pub fn Surface.awake_patches(self) -> Size {
  @territories.sum(territory => territory.holdings.size)
}

fn Surface.wake_all(edit self) {
  claim if (old self).is_seated() { @is_seated() and @keeps(old self) }
  claim every state in @directory.states { state is :awake(_) }

  if @directory.states.all(state => state is :awake(_)) { return }
  build_all(edit @directory.states, @ground.value, @directory.tiling, @variants)
  proof if (old self).is_seated() { building_keeps_seats(old self, self) }
  count = @directory.states.size
  for id in 0..count { _ = @wake(id, owner(id, count, @territories.size)) }
}

fn build_all(edit states: [PatchState], ground: PackedGrid, tiling: Tiling, variants: Variants) {
  claim every id in 0..states.size { states[id].is_built_from((old states)[id], id, variants) }

  states.parallel_each((id, edit state) => {
    if state is :untouched { state = :asleep(unbuilt(ground, tiling, id, variants)) }
  })
}

// A patch that was asleep joins this territory, until the next redrawing.
fn Surface.wake(edit self, id: PatchId, territory: Size = 0) -> Seats {
  claim if (old self).is_seated() { @is_rearranged(old self) }
  claim id < (old @directory.states).size
    and identical(@directory.states, (old @directory.states).with_item_at(id, :awake(result)))

  if @directory.states[id] is :awake(seats) { return seats }
  versions = match replace(edit @directory.states[id], :untouched) {
    :asleep(sleepers) => sleepers
    else => unbuilt(@ground.value, @directory.tiling, id, @variants)
  }

  spec woken = versions
  seats = seats_for(versions, territory, @territories[territory].holdings.size)
  @directory.states[id] = :awake(seats)
  @directory.borders[territory].grow_by(versions.size, dry_borders)
  @territories[territory].holdings.append(versions)
  proof if (old self).is_seated() {
    waking_keeps_seats(old self, self, id, territory, woken, seats)
    prove if (old self).is_in_order() {
      every holding in woken { holding.is_resting() }
    }

    prove if (old self).is_in_order() { @is_in_order() }
    keeping_stays_alert(old self, self)
  }

  seats
}

fn seats_for(versions: [Holding], territory: Size, from: Size) -> Seats {
  claim if are_apart(versions) { seat_in_order(result, versions, territory, from) }

  var seats = [Seat { territory, slot: from }; max_variants]
  for variant in 0..max_variants {
    seats[variant].slot += versions.find_where(holding => has(holding.variants, variant)) else 0
  }

  seats
}

// Returns the one version of a patch that nothing has touched.
fn unbuilt(ground: PackedGrid, tiling: Tiling, id: PatchId, variants: Variants) -> Versions {
  require variants != 0
  claim is_split(result, id, variants) and result.size == 1
  claim result[0].patch.is_blank() and result[0].is_resting()

  [Holding { variants, id, patch: Patch.dry(ground, tiling.corner(id)) }]
}

fn Surface.seated(self, seat: Seat) -> edit Holding {
  @territories[seat.territory].holdings[seat.slot]
}

fn Surface.patch(self, id: PatchId, variant: Variant) -> read Patch {
  claim if @version(id, variant) is some(version) {
    identical(result, version.patch)
  } else {
    identical(result, @directory.blank)
  }

  match @directory.states[id] {
    :untouched => @directory.blank
    :awake(seats) => @seated(seats[variant]).patch
    :asleep(versions) => {
      (versions.first_where(holding => has(holding.variants, variant))
        else panic("each variant has a version")).patch
    }
  }
}

fn Directory.seats(self, id: PatchId) -> Seats {
  :awake(seats) = @states[id] else panic("a patch in a territory is awake")
  seats
}

// Returns the row that a neighbor posted toward this patch. It's dry if that's asleep or isn't
// there.
inline fn Directory.facing_edge(
  self,
  variant: Variant,
  id: PatchId,
  toward: Direction,
) -> read Edge {
  claim result == @edge_toward(id, variant, toward)

  neighbor = @neighbors[id][Int(toward)] else return dry_edge
  :awake(seats) = @states[neighbor] else return dry_edge
  seat = seats[variant]
  @borders[seat.territory][seat.slot][Int(opposite(toward))]
}

inline fn Directory.halo(self, holding: Holding) -> Halo {
  from self
  claim result.edges() == @halo_of(holding.id, first(holding.variants))

  @halo_in(first(holding.variants), holding.id)
}

inline fn Directory.halo_in(self, variant: Variant, id: PatchId) -> Halo {
  claim result.edges() == @halo_of(id, variant)

  Halo {
    north: @facing_edge(variant, id, :north),
    south: @facing_edge(variant, id, :south),
    west: @facing_edge(variant, id, :west),
    east: @facing_edge(variant, id, :east),
  }
}

inline fn Directory.post_borders(
  self,
  holding: Holding,
  edit borders: Borders,
  edit to_wake: List<PatchId>,
) {
  claim holding.patch.has_borders(borders) and @will_wake(holding.id, borders, to_wake)
  claim every id: PatchId {
    if (old to_wake).has(id) { to_wake.has(id) }
  }

  holding.patch.post(edit borders)
  for at, toward in Direction.all {
    invariant every done: Direction {
      if Int(done) < at { @will_wake_toward(holding.id, done, borders, to_wake) }
    }

    neighbor = @neighbors[holding.id][Int(toward)] else continue
    if @states[neighbor] is not :awake(_) and is_wet(borders[Int(toward)]) {
      to_wake.push(neighbor)
    }
  }
}

// Returns the neighbor in this direction if it has a copy of the spot in its halo.
fn Directory.copier_of(self, spot: Spot, toward: Direction) -> PatchId? {
  claim (result else -1)
    == if is_on_edge(spot.x, spot.y, toward) { @tiling.beside(spot.patch, toward) } else { -1 }

  if 0 <= spot.x + toward.dx < side and 0 <= spot.y + toward.dy < side { return none }
  @tiling.neighbor(spot.patch, toward)
}
