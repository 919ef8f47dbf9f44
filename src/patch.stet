// A square of cells that one thread steps by itself.
//
// For each step it's given its *halo*, which is its neighbors' bordering rows. Both patches work
// out the flow across a face that they share. They have the same inputs, so they get the same
// answer, and what one loses the other gains.
part block_set, handover, packed_patch, plain_step, quick_step, spell, stepping
part scene, seams, totals, proofs/skipping, proofs/sweep

import masks
import cpu/simd512
import ./block { Lane, block_of, block_side, east_of, lanes, north_of, west_of }
import ./flow {
  Barrier, Crossing, Currents, Driven, Limits, Move, QuickSide, QuickSides, Relief, Resisted, Side,
  Slowed, Step, Trapped, no_crossing, no_limits, still,
}
import ./grid { Cell }
import ./packed_grid { PackedGrid }
import ./units { Depth, Height, Held, max_depth, units_per_mm, wall }

// A patch of this size fits in a core's fastest cache, and has a block for each bit of a u64.
pub const side = 32
const span = side / block_side
const blocks = span * span

pub type Offset = Int where 0 <= it < side
pub type HaloOffset = Int where -1 <= it <= side

// Blocks are numbered column by column, so a cell's neighbor to the south is always 4 places on.
type BlockId = Int where 0 <= it < blocks

// `border` is the blocks along that side.
pub table Direction | dx: Int | dy: Int | border: u64 {
  north             | 0       | -1      | 0x0101_0101_0101_0101
  south             | 0       | 1       | 0x8080_8080_8080_8080
  west              | -1      | 0       | 0x0000_0000_0000_00ff
  east              | 1       | 0       | 0xff00_0000_0000_0000
}

pub table opposite(direction: Direction) -> Direction {
  :north => :south
  :south => :north
  :west  => :east
  :east  => :west
}

pub type Edge = [Held; side]
pub const dry_edge: Edge = [0; side]

pub data Halo { north: read Edge, south: read Edge, west: read Edge, east: read Edge }

pub inline fn Halo.is_dry(self) -> Bool {
  not (is_wet(@north) or is_wet(@south) or is_wet(@west) or is_wet(@east))
}

pub inline fn Halo.prefetch(self) {
  for at in [0, lanes] {
    @north.prefetch(at)
    @south.prefetch(at)
    @west.prefetch(at)
    @east.prefetch(at)
  }
}

// The units that fall on each cell, and the most that each cell's drain takes.
pub data Weather { rain: u16, drain: u16 }

// What's known about each cell.
pub table Layer | if_never_wet: i32 {
  depth         | 0
  peak          | 0
  flood_time    | not_flooded
}

const not_flooded: i32 = -1

// A *padded* array has one more row and column of blocks, for the halo to the south and east.
const column_size = (span + 1) * lanes
const padded_blocks = blocks + 2 * span
const padded_size = padded_blocks * lanes

// A *ringed* array has the halo to the north and then the west after that.
const north_halo = padded_size
const west_halo = north_halo + side
const ringed_size = west_halo + side

// What a step works on. It holds only whole vectors, so that each lies in one cache line.
type Cells {
  depth: [Held; padded_size] = [0; padded_size],
  relief: [Relief; ringed_size] = [0; ringed_size],
  // A face belongs to the cell to its west or north. These are the ones that belong to the halo.
  from_north: [Currents; 2] = [still; 2],
  from_west: [Currents; 2] = [still; 2],
  records: Records = [Record {}; blocks],
}

type Records = [Record; blocks]

// `peak` is the *recent* one, since the peaks were last restarted. It includes a cell's passing
// water. So a step needn't know about either.
type Record {
  eastward: Currents = still,
  southward: Currents = still,
  peak: [Held; lanes] = [0; lanes],
}

// What `flow.cross` needs, where the quick rule won't do. It has no barriers until a gate closes.
type Terrain { ground: [Height; ringed_size], barriers: Box<Barriers<ringed_size>>? = none }

// A Barrier for each of n cells, kept field by field so that a step can load them as vectors.
data Barriers<n> { crest: [Height; n], trapped: [Trapped; n], drawdown: [Depth; n] }

inline fn no_gates<n>(ground: [Height; n]) -> Barriers<n> {
  Barriers { crest: ground, trapped: [0; n], drawdown: [0; n] }
}

inline fn Barriers.get(self, at: Int) -> Barrier {
  require 0 <= at < n

  Barrier { crest: @crest[at], trapped: @trapped[at], drawdown: @drawdown[at] }
}

fn Barriers.set(edit self, at: Int, barrier: Barrier) {
  (@crest[at], @trapped[at], @drawdown[at]) = (barrier.crest, barrier.trapped, barrier.drawdown)
}

type Times = [[i32; lanes]; blocks]

// How much of each cell's water is only *passing* into a pump, and so isn't counted in its peak.
type Passing = [[Held; lanes]; blocks]

// Each cell's peak when they were last restarted.
type EarlierPeaks = [[Held; lanes]; blocks]

pub type Patch {
  corner: Cell,
  cells: Box<Cells>,
  terrain: Box<Terrain>? = none,
  flooded_at: Box<Times>? = none,
  passing: Box<Passing>? = none,
  earlier_peaks: Box<EarlierPeaks>? = none,
  flood_depth: Depth = 1,             // The one that the last spell ended with.
  wet: BlockSet = 0,                  // No other block has had water in this spell.
  was_wet: Bool = false,              // Whether a wet spell has ended since the last restart.
  all_flooded: BlockSet = 0,          // Each cell of these has its time.
  stirred: BlockSet = 0,              // No other block has a current.
  has_currents: Bool = false,         // If not, the halo's faces have none either.
  pub readonly open_cells: Size = 0,  // This counts the cells that aren't walls.
}
  claim has_all_water(@wet, @cells.depth)
  claim has_all_currents(@stirred, @cells.records)
  claim @has_currents
    or (@stirred == 0 and is_still(@cells.from_north) and is_still(@cells.from_west))
  // However water gets into a cell, all that isn't passing counts toward that cell's peak.
  claim has_all_peaks(@cells.records, @cells.depth) and has_all_passing(@cells.records, @passing)
  // A cell that has flooded has its time, or is in a block that will give it one when the spell
  // ends.
  claim @flood_depth > 0
    and has_all_untimed(@wet, @cells.records, @passing, @flooded_at, @flood_depth)
  claim has_earlier_times(@earlier_peaks, @flooded_at, @flood_depth)
  claim is_all_timed(@all_flooded, @flooded_at)
  claim @was_wet or has_all_recent(@wet, @cells.records, @passing)
  // No peak ever falls, and no time is ever lost or put off.
  claim every method { @remembers(old self) }

pub spec fn Patch.remembers(self, earlier: Patch) -> Bool {
  every x in 0..side, y in 0..side {
    @peak_at(x, y) >= earlier.peak_at(x, y)
      and (time_in(earlier.flooded_at, x, y) == not_flooded
        or time_in(@flooded_at, x, y) == time_in(earlier.flooded_at, x, y))
  }
}

spec fn time_in(times: Box<Times>?, x: Offset, y: Offset) -> i32 {
  if times is some(all) { all.value[block_at(x, y)][lane_at(x, y)] } else { not_flooded }
}

// A patch's flood times, and the depth that they go by.
pub spec type Timing { times: Box<Times>?, pub flood_depth: Depth }

pub spec fn Patch.timing(self) -> Timing {
  Timing { times: @flooded_at, flood_depth: @flood_depth }
}

pub spec fn Timing.blank() -> Timing { Timing { times: none, flood_depth: 1 } }

pub spec fn Timing.at(self, x: Offset, y: Offset) -> i32? {
  time = time_in(@times, x, y)
  if time == not_flooded { none } else { time }
}

inline fn passing_in(passing: Box<Passing>?, x: Offset, y: Offset) -> Held {
  if passing is some(all) { all.value[block_at(x, y)][lane_at(x, y)] } else { 0 }
}

inline fn earlier_in(peaks: Box<EarlierPeaks>?, x: Offset, y: Offset) -> Held {
  if peaks is some(all) { all.value[block_at(x, y)][lane_at(x, y)] } else { 0 }
}

spec fn has_all_peaks(records: Records, depth: [Held; padded_size]) -> Bool {
  opaque

  every x in 0..side, y in 0..side { peak_in(records, x, y) >= depth[index(x, y)] }
}

spec fn has_all_passing(records: Records, passing: Box<Passing>?) -> Bool {
  opaque

  every x in 0..side, y in 0..side { peak_in(records, x, y) >= passing_in(passing, x, y) }
}

spec fn has_all_untimed(
  wet: BlockSet,
  records: Records,
  passing: Box<Passing>?,
  times: Box<Times>?,
  flood_depth: Depth,
) -> Bool {
  opaque

  every x in 0..side, y in 0..side {
    peak_in(records, x, y) - passing_in(passing, x, y) < flood_depth
      or time_in(times, x, y) != not_flooded
      or covers(wet, x, y)
  }
}

spec fn has_earlier_times(
  earlier: Box<EarlierPeaks>?,
  times: Box<Times>?,
  flood_depth: Depth,
) -> Bool {
  opaque

  every x in 0..side, y in 0..side {
    earlier_in(earlier, x, y) < flood_depth or time_in(times, x, y) != not_flooded
  }
}

spec fn has_all_recent(wet: BlockSet, records: Records, passing: Box<Passing>?) -> Bool {
  opaque

  every x in 0..side, y in 0..side {
    covers(wet, x, y) or peak_in(records, x, y) == passing_in(passing, x, y)
  }
}

spec fn is_all_timed(set: BlockSet, times: Box<Times>?) -> Bool {
  opaque

  every x in 0..side, y in 0..side {
    if covers(set, x, y) { time_in(times, x, y) != not_flooded }
  }
}

spec fn has_all_water(wet: BlockSet, depth: [Held; padded_size]) -> Bool {
  opaque

  every x in 0..side, y in 0..side { covers(wet, x, y) or depth[index(x, y)] == 0 }
}

spec fn has_all_currents(stirred: BlockSet, records: Records) -> Bool {
  opaque

  every block in 0..blocks {
    has_bit(stirred, block)
      or (identical(records[block].eastward, still) and identical(records[block].southward, still))
  }
}

spec fn is_still(currents: [Currents; 2]) -> Bool {
  opaque

  every at in 0..side { identical(currents[at / lanes][at % lanes], F32(0)) }
}

inline fn block_at(x: Offset, y: Offset) -> BlockId { x / block_side * span + y / block_side }

inline fn lane_at(x: Offset, y: Offset) -> Lane { y % block_side * block_side + x % block_side }

inline fn padded(block: BlockId) -> Int { block + block / span }

// The halo's corners have no place of their own, and are never asked for.
inline fn index(x: HaloOffset, y: HaloOffset) -> Int {
  if y < 0 {
    north_halo + x
  } else if x < 0 {
    west_halo + y
  } else {
    x / block_side * column_size + y * block_side + x % block_side
  }
}

// Whether it has never had any water.
pub spec fn Patch.is_blank(self) -> Bool {
  @is_at_rest()
    and @flooded_at is none
    and @flood_depth == 1
    and @passing is none
    and @earlier_peaks is none
    and (every x in 0..side, y in 0..side { @depth(x, y) == 0 })
    and every x in 0..side, y in 0..side { @peak_at(x, y) == 0 }
}

pub proof fn blank_has_no_recent_peaks(patch: Patch) {
  require patch.is_blank()
  claim every x: Offset, y: Offset { patch.recent_peak_at(x, y) == 0 }
}

// Returns a dry patch whose north-west cell is `corner`. Cells beyond the grid are walls.
pub fn Patch.dry(ground: PackedGrid, corner: Cell) -> Patch {
  claim result.is_blank() and result.all_flooded == 0

  // It uses the quick rule only if its relief is true to the ground.
  claim if result.terrain is none {
    any ceiling: i32 {
      is_relief_of(result.cells.relief, heights_around(ground, corner), ceiling)
    }
  }

  var patch = Patch { corner, cells: Box.of(Cells {}) }
  heights = heights_around(ground, corner)
  if not measure_relief(heights, ceiling_over(heights), edit patch.cells.relief) {
    patch.need_terrain(ground)
  }

  for y in 0..side {
    for x in 0..side { patch.open_cells += Int(heights[index(x, y)] != wall) }
  }

  patch
}

spec fn is_relief_of(
  relief: [Relief; ringed_size],
  heights: [Height; ringed_size],
  ceiling: i32,
) -> Bool {
  is_ceiling(ceiling, heights) and every at in 0..ringed_size {
    relief[at] == if heights[at] == wall { 0 } else { (heights[at] - ceiling) * units_per_mm }
  }
}

spec fn is_ceiling(ceiling: i32, heights: [Height]) -> Bool {
  every height in heights { height == wall or height <= ceiling - flow.headroom_mm }
}

fn ceiling_over(heights: [Height; ringed_size]) -> i32 {
  claim is_ceiling(result, heights)

  var highest: Height = -units.max_height
  for height in heights {
    if height != wall { highest = max(highest, height) }
  }

  highest + flow.headroom_mm
}

// Returns false if the ground is too steep, and then the relief only tells open cells from walls.
fn measure_relief(
  heights: [Height; ringed_size],
  ceiling: i32,
  edit reliefs: [Relief; ringed_size],
) -> Bool {
  proved require is_ceiling(ceiling, heights)
  claim if result { is_relief_of(reliefs, heights, ceiling) }

  var fits = true
  for at, height in heights {
    relief = Relief.of(if height == wall { 0 } else { (Int(height) - ceiling) * units_per_mm })
    if relief is none { fits = false }
    reliefs[at] = relief else -1
  }

  fits
}

fn heights_around(ground: PackedGrid, corner: Cell) -> [Height; ringed_size] {
  var heights: [Height; ringed_size] = [wall; ringed_size]
  for y in -1..=side {
    for x in -1..=side {
      if 0 <= x < side or 0 <= y < side {
        heights[index(x, y)] = ground.get(corner.x + x, corner.y + y) else wall
      }
    }
  }

  heights
}

fn Patch.need_terrain(edit self, ground: PackedGrid) {
  if @terrain is not none { return }
  heights = heights_around(ground, @corner)
  @terrain = Box.of(Terrain { ground: heights })
}

pub fn Patch.depth_at(self, x: Offset, y: Offset) -> Depth {
  claim result == @depth(x, y)

  @cells.depth[index(x, y)]
}

// Other modules' claims use this, so that their proofs needn't look at the layout.
pub spec fn Patch.depth(self, x: Offset, y: Offset) -> Held { depth_in(@cells.depth, x, y) }

spec fn depth_in(depth: [Held; padded_size], x: Offset, y: Offset) -> Held {
  opaque

  depth[index(x, y)]
}

// The units in all of its cells.
pub spec fn Patch.water(self) -> Int { water_in(@cells.depth) }

pub fn Patch.peak_at(self, x: Offset, y: Offset) -> i32 {
  max(earlier_in(@earlier_peaks, x, y), @recent_peak_at(x, y))
}

pub fn Patch.recent_peak_at(self, x: Offset, y: Offset) -> i32 {
  @cells.records[block_at(x, y)].peak[lane_at(x, y)] - passing_in(@passing, x, y)
}

pub fn Patch.was_recently_wet(self) -> Bool {
  claim result or every x: Offset, y: Offset { @recent_peak_at(x, y) == 0 }

  @was_wet or @wet != 0
}

// Whether they have the same depths, currents, gates, peaks and flood times.
pub spec fn Patch.has_water_of(self, other: Patch) -> Bool {
  opaque

  have_same_currents(@cells.records, other.cells.records)
    and identical(@cells.from_north, other.cells.from_north)
    and identical(@cells.from_west, other.cells.from_west)
    and @terrain == other.terrain
    and @flooded_at == other.flooded_at
    and every x in 0..side, y in 0..side {
      @depth(x, y) == other.depth(x, y) and @peak_at(x, y) == other.peak_at(x, y)
    }
}

// Starts each cell's recent peak again, from the water that it has now. Only recent peaks are given
// times, so this is for just after a spell's end.
pub simd fn Patch.restart_peaks(edit self) {
  claim @has_water_of(old self)
  claim every x in 0..side, y in 0..side {
    @recent_peak_at(x, y) == max(@depth_at(x, y) - passing_in(@passing, x, y), 0)
  }

  var earlier: Box<EarlierPeaks> = @earlier_peaks.take() else Box.of([[0; lanes]; blocks])
  for block in 0..blocks {
    invariant have_same_currents(@cells.records, old @cells.records)

    recent = peaks(@cells.records, @passing, block)
    if is_time_owed(@flooded_at, block, recent, @flood_depth) { panic("the spell hasn't ended") }
    earlier.value[block] = block_of<Held>(k => max(earlier.value[block][k], recent[k]))
    @cells.records[block].peak =
      higher(load(@cells.depth, padded(block) * lanes), passing_through(@passing, block))
  }

  (@earlier_peaks, @was_wet) = (earlier, false)
}

pub proof fn only_passing_water_is_left_out(patch: Patch, x: Offset, y: Offset) {
  claim patch.peak_at(x, y)
    >= patch.recent_peak_at(x, y)
    >= max(patch.depth_at(x, y) - passing_in(patch.passing, x, y), 0)

  prove peak_in(patch.cells.records, x, y) >= passing_in(patch.passing, x, y)
}

pub fn Patch.flood_time_at(self, x: Offset, y: Offset) -> i32? {
  time = (try @flooded_at).value[block_at(x, y)][lane_at(x, y)]
  if time == not_flooded { none } else { time }
}

pub fn Patch.read_row(self, layer: Layer, y: Offset, edit row: [i32]) {
  require row.size <= side

  for x, edit value in row {
    value = match layer {
      :depth => @depth_at(x, y)
      :peak => @peak_at(x, y)
      :flood_time => @flood_time_at(x, y) else not_flooded
    }
  }
}

pub fn Patch.flooded_cells(self) -> Int {
  times = @flooded_at else return 0
  times.value.sum(block => block.count(time => time != not_flooded))
}

pub fn Patch.set_depth(edit self, x: Offset, y: Offset, depth: Held) {
  require depth == 0 or @cells.relief[index(x, y)] < 0
  claim every i in 0..side, j in 0..side {
    @depth(i, j) == if i == x and j == y { depth } else { (old self).depth(i, j) }
  }

  claim every i in 0..side, j in 0..side {
    counted = if i == x and j == y { depth - passing_in(@passing, x, y) } else { 0 }
    @peak_at(i, j) == max((old self).peak_at(i, j), counted)
      and @recent_peak_at(i, j) == max((old self).recent_peak_at(i, j), counted)
  }

  claim @water() == old @water() + depth - (old self).depth_at(x, y) by {
    cell_changes_total(old @cells.depth, @cells.depth, x, y)
  }

  @cells.depth[index(x, y)] = depth
  edit peak = @cells.records[block_at(x, y)].peak[lane_at(x, y)]
  peak = max(peak, depth)
  if depth > 0 { @wet |= u64(1) << block_at(x, y) }
}

// Leaves this much of a cell's depth out of its peak, until it's set again.
pub fn Patch.set_passing(edit self, x: Offset, y: Offset, amount: Held) {
  claim every i in 0..side, j in 0..side {
    passing_in(@passing, i, j)
      == if i == x and j == y { amount } else { passing_in(old @passing, i, j) }
  }

  // Water that's no longer passing counts at once.
  claim every i in 0..side, j in 0..side {
    counted = if i == x and j == y { @depth_at(x, y) - amount } else { 0 }
    @peak_at(i, j) == max((old self).peak_at(i, j), counted)
      and @recent_peak_at(i, j) == max((old self).recent_peak_at(i, j), counted)
  }

  if amount == passing_in(@passing, x, y) { return }
  (block, lane) = (block_at(x, y), lane_at(x, y))
  peak = max(@recent_peak_at(x, y) + amount, @depth_at(x, y))
  var passing: Box<Passing> = @passing.take() else Box.of([[0; lanes]; blocks])
  passing.value[block][lane] = amount
  @passing = passing
  @cells.records[block].peak[lane] = peak
}

pub fn Patch.set_barrier(
  edit self,
  ground: PackedGrid,
  x: HaloOffset,
  y: HaloOffset,
  barrier: Barrier,
) {
  require barrier.crest >= ground.at(Cell { x: @corner.x + x, y: @corner.y + y })

  @need_terrain(ground)
  edit terrain = @terrain else panic("it was just made")
  var barriers = terrain.barriers.take() else Box.of(no_gates(terrain.ground))
  barriers.value.set(index(x, y), barrier)
  terrain.barriers = barriers
}

// A patch's bordering rows, by Direction.
pub type Borders = [Edge; 4]

// Where a cell of a bordering row is.
pub spec fn edge_x(toward: Direction, at: Offset) -> Offset {
  match toward {
    :north | :south => at
    :west => 0
    :east => side - 1
  }
}

pub spec fn edge_y(toward: Direction, at: Offset) -> Offset {
  match toward {
    :west | :east => at
    :north => 0
    :south => side - 1
  }
}

pub spec fn Patch.has_borders(self, borders: Borders) -> Bool {
  opaque

  every toward: Direction, at: Offset {
    borders[Int(toward)][at] == @depth(edge_x(toward, at), edge_y(toward, at))
  }
}

pub simd fn Patch.post(self, edit borders: Borders) {
  claim @has_borders(borders)

  simd512.enable()
  for half in 0..2 {
    put(edit borders[Int(Direction.north)], half * lanes, half_row(@cells.depth, half, 0))
    put(edit borders[Int(Direction.south)], half * lanes, half_row(@cells.depth, half, side - 1))
    put(edit borders[Int(Direction.west)], half * lanes, half_column(@cells.depth, half, 0))
    put(edit borders[Int(Direction.east)], half * lanes, half_column(@cells.depth, half, side - 1))
  }
}

// Brings posted borders up to date, after one cell's depth has been set.
pub fn post_cell(edit borders: Borders, x: Offset, y: Offset, depth: Held) {
  claim every toward: Direction, at: Offset {
    borders[Int(toward)][at]
      == if edge_x(toward, at) == x and edge_y(toward, at) == y {
        depth
      } else {
        (old borders)[Int(toward)][at]
      }
  }

  if y == 0 { borders[Int(Direction.north)][x] = depth }
  if y == side - 1 { borders[Int(Direction.south)][x] = depth }
  if x == 0 { borders[Int(Direction.west)][y] = depth }
  if x == side - 1 { borders[Int(Direction.east)][y] = depth }
}

type Half = Int where 0 <= it < 2

inline fn half_row<T: Plain, n>(cells: [T; n], half: Half, y: Offset) -> [T; lanes] {
  require n >= padded_size
  claim every k in 0..lanes { identical(result[k], cells[index(half * lanes + k, y)]) }

  gather(
    cells,
    index(half * lanes, y - y % block_side),
    column_size,
    k => y % block_side * block_side + k,
  )
}

inline fn half_column<T: Plain, n>(cells: [T; n], half: Half, x: Offset) -> [T; lanes] {
  require n >= padded_size
  claim every k in 0..lanes { identical(result[k], cells[index(x, half * lanes + k)]) }

  gather(
    cells,
    index(x - x % block_side, half * lanes),
    lanes,
    k => k * block_side + x % block_side,
  )
}

// Takes the same four lanes from each of four blocks.
inline fn gather<T: Plain, n>(
  cells: [T; n],
  first: Int,
  apart: Int,
  lane: fn(Int) -> Int,
) -> [T; lanes] {
  (a, b) = (load(cells, first), load(cells, first + apart))
  (c, d) = (load(cells, first + 2 * apart), load(cells, first + 3 * apart))
  block_of(k => [a, b, c, d][k / block_side][lane(k % block_side)])
}

inline fn load<T: Plain, n>(cells: [T; n], at: Int) -> [T; lanes] {
  require 0 <= at <= n - lanes
  claim every k in 0..lanes { identical(result[k], cells[at + k]) }

  block_of(k => cells[at + k])
}

inline fn put<T: Plain, n>(edit cells: [T; n], at: Int, block: [T; lanes]) {
  require 0 <= at <= n - lanes
  claim every i in 0..n {
    identical(cells[i], if at <= i < at + lanes { block[i - at] } else { (old cells)[i] })
  }

  for k in 0..lanes { cells[at + k] = block[k] }
}

// Its callers prove that no cell is overdrawn. The upper limit isn't proved, so this tests the
// whole block at once. If it were marked `inline`, some copies would keep a guard per lane.
fn held(before: [Held; lanes], gain: [i32; lanes]) -> [Held; lanes] {
  proved require every k in 0..lanes { before[k] + gain[k] >= 0 }
  claim every k in 0..lanes { result[k] == before[k] + gain[k] }

  sums = block_of(k => before[k] +% gain[k])
  var is_wrong = false
  for k in 0..lanes {
    // No claim needs this, but it lets the compiler drop the guards from the loop below.
    invariant is_wrong or every j in 0..k { 0 <= sums[j] <= 2 * max_depth }

    is_wrong = is_wrong | (u32.wrap(sums[k]) > 2 * max_depth)
  }

  if is_wrong { panic("a depth is out of range") }
  var depth: [Held; lanes] = [0; lanes]
  for k in 0..lanes { depth[k] = sums[k] }
  depth
}

inline fn higher(a: [Held; lanes], b: [Held; lanes]) -> [Held; lanes] {
  claim every k in 0..lanes { result[k] == max(a[k], b[k]) }

  block_of<Held>(k => max(a[k], b[k]))
}

inline fn highest(depths: [Held]) -> Held {
  claim every depth in depths { depth <= result }
  claim result == 0 or depths.has(result)

  var deepest: Held = 0
  for depth in depths { deepest = max(deepest, depth) }
  deepest
}

// It counts every cell, and doesn't trust `wet`, since the books are checked against this.
pub simd fn Patch.stored(self) -> Int {
  claim result == @water()

  var total = 0
  for column in 0..span {
    invariant total == in_columns(@cells.depth, column)

    start = column * column_size
    for k in 0..span * lanes {
      invariant total == in_columns(@cells.depth, column) + @cells.depth[start..start + k].sum()

      total += @cells.depth[start + k]
    }
  }

  proof columns_add_up(@cells.depth, span)
  proof is_all_of(@cells.depth, no_water, @cells.depth, span * column_size)

  total
}

// Whether a step would change nothing, as long as the halo is dry.
pub fn Patch.is_at_rest(self) -> Bool { @wet == 0 and not @has_currents }

// So a patch may sleep through a step or a spell, and it has no water to count and no times owed.
pub proof fn rest_changes_nothing(patch: Patch) {
  require patch.is_at_rest()
  claim every step: Step { patch.is_after_step(patch, [dry_edge; 4], step) } by {
    rest_is_a_step(patch, [dry_edge; 4], step)
  }

  claim every flood_depth: Depth { patch.is_timed(flood_depth) }
  claim patch.has_borders([dry_edge; 4])
  claim patch.water() == 0 by { dry_cells_hold_nothing(patch.cells.depth) }
}
