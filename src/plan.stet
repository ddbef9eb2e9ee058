// Works out which chunks a call needs, without ever listing them.
//
// A call's results come in *blocks*. For a slice, a block is what one chunk has of it. For a
// summary, it's what one line of chunks comes to, and each of those is a *layer*. That line runs
// along all the listed axes. A slice lists none, so its blocks have just one layer.
import ./axis { Axis, Index, Range }
import ./catalog { Array, max_chunk_volume }
import ./chunk { Chunk, ChunkId }
import ./grid { Grid }
import ./points { is_thin_where, kept_of }
import ./region { Region, encloses, size_of }
import ./scoring { Scoring }
import ./shape { Extent, is_inside, max_extent, point_numbered }

// What one chunk is to one call.
pub data Spot { block: Int, layer: Int }

// Python's start:stop:step, before it has been checked against an array.
pub data Selector { start: Int = 0, stop: Int? = none, step: Int = 1 }

pub type Kind = sum | min | max | argmin | argmax

// A queue for memory. Short summaries and wide ones wait apart, since a wide one's block may take
// hours.
pub type Lane = short | wide

// The most chunks that a result of a short summary draws on.
const max_short_line = 8

// `axes` is the list as the client gave it.
pub data Summary { kind: Kind, axes: List<Int> }

pub data Query { array: Text, selectors: List<Selector>, summary: Summary? = none }

fn Query.listed_axes(self) -> [Int] { (@summary else return []).axes }

pub type BadQuery = no_such_array | wrong_rank | bad_range | no_such_axis | repeated_axis

// `blocks` has just the index 0 along each listed axis, and `layers` has along each of the others.
pub type Plan {
  pub readonly array: Frozen<Array>,
  pub readonly axes: List<Axis>,
  pub readonly kind: Kind?,  // none for a slice
  pub readonly listed: List<Bool>,
  pub readonly blocks: Grid,
  pub readonly layers: Grid,
}
  where array.chunk.sides.size == axes.size,
    listed.size == axes.size,
    blocks.axes.size == axes.size,
    layers.axes.size == axes.size
  claim every d, axis in @axes {
    axis.side == @array.chunk.sides[d] and axis.range.last() < @array.shape.sides[d]
  }
  claim every d, axis in @axes {
    if @listed[d] {
      @kind is not none and @blocks.axes[d] == thin and @layers.axes[d] == axis
    } else {
      @blocks.axes[d] == axis and @layers.axes[d] == thin
    }
  }

const thin = Axis { range: Range { start: 0, step: 1, count: 1 }, side: 1 }

// Whether it stays inside the axis and selects something, which is all that README.md asks.
spec fn Selector.fits(self, extent: Int) -> Bool {
  0 <= @start < (@stop else extent) <= extent and @step >= 1
}

// The first thing that's wrong with a query for an array that has these extents.
spec fn Query.problem(self, extents: [Extent]) -> BadQuery? {
  if @selectors.size != extents.size { return :wrong_rank }
  if @summary is some(Summary { axes, .. }) {
    if any d in axes { not 0 <= d < extents.size } { return :no_such_axis }
    if any d in axes { axes.count_of(d) > 1 } { return :repeated_axis }
  }

  if every d, selector in @selectors { selector.fits(extents[d]) } { none } else { :bad_range }
}

pub fn Plan.new(arrays: [Frozen<Array>], query: Query) -> Plan fails BadQuery {
  // A query is refused only for what's wrong with it.
  claim match arrays.first_where(array => array.name == query.array) {
    none => fails :no_such_array
    some(array) => match query.problem(array.shape.sides) {
      none => succeeds
      some(problem) => fails problem
    }
  }

  claim if succeeds {
    array = result.array
    arrays.has(array)
      and array.name == query.array
      and result.kind == query.summary?.kind
      and result.axes.size == query.selectors.size
      and every d, axis in result.axes {
        query.selectors[d].range(array.shape.sides[d]) == axis.range
          and axis.side == array.chunk.sides[d]
          and result.listed[d] == (query.summary is some(summary) and summary.axes.has(d))
      }
  }

  array = arrays.first_where(array => array.name == query.array) else fail :no_such_array
  Array { shape, chunk, .. } = array.value
  rank = shape.sides.size
  if query.selectors.size != rank { fail :wrong_rank }
  numbers = query.listed_axes()
  if numbers.any(d => not 0 <= d < rank) { fail :no_such_axis }
  if numbers.any(d => numbers.count(other => other == d) > 1) { fail :repeated_axis }

  axes = List.filled_by(rank, d => Axis {
    range: query.selectors[d].range(shape.sides[d]) else fail BadQuery.bad_range,
    side: chunk.sides[d],
  })

  listed = List.filled_by(rank, d => numbers.has(d))
  blocks = Grid(List.filled_by(rank, d => if listed[d] { thin } else { axes[d] }), shape)
  layers = Grid(List.filled_by(rank, d => if listed[d] { axes[d] } else { thin }), shape)
  Plan { array, axes, kind: query.summary?.kind, listed, blocks, layers }
}

fn Selector.range(self, extent: Extent) -> Range? {
  claim (result is not none) == @fits(extent)
  claim if result is some(range) { range.last() < extent }
  claim if result is some(range) {
    every index: Int {
      range.has(index) == (@start <= index < (@stop else extent) and (index - @start) % @step == 0)
    }
  }

  stop = @stop else extent
  if not 0 <= @start < stop <= extent or @step < 1 { return none }

  // Any step from `max_extent` up selects just the start.
  Range.between(@start, stop, min(@step, max_extent))
}

pub fn Plan.block_count(self) -> Int { @blocks.tiles.volume }
pub fn Plan.layer_count(self) -> Int { @layers.tiles.volume }

// How many elements each result covers.
pub fn Plan.cover_size(self) -> Int { @layers.points.volume }

pub fn Plan.scoring(self) -> Scoring {
  Scoring { seeks_greatest: @kind is some(:max | :argmax), count: @cover_size() }
}

pub spec fn Plan.has(self, spot: Spot) -> Bool {
  0 <= spot.block < @block_count() and 0 <= spot.layer < @layer_count()
}

// Returns none if the call selects nothing in this chunk.
pub fn Plan.locate(self, chunk: ChunkId) -> Spot? {
  claim (result is not none)
    == (chunk.array == @array
      and chunk.place.size == @axes.size
      and every d, axis in @axes { axis.run_in(chunk.place[d]) is not none })
  claim if result is some(spot) {
    @has(spot) and every d, axis in @axes { axis.run_in(chunk.place[d]) == @runs(spot)[d] }
  }

  if chunk.place.size != @axes.size { return none }

  // The scheduler asks this of many calls, so most are ruled out before anything is allocated.
  for d, axis in @axes {
    if axis.run_in(chunk.place[d]) is none { return none }
  }

  if chunk.array != @array { return none }

  var block = List<Int>(), layer = List<Int>()
  for d, axis in @axes {
    invariant is_inside(@blocks.tiles.sides[..d], block)
      and is_inside(@layers.tiles.sides[..d], layer)
    invariant every e in 0..d {
      @axes[e].run_in(chunk.place[e]) == if @listed[e] { layer[e] } else { block[e] }
    }

    run = try axis.run_in(chunk.place[d])
    block.push(if @listed[d] { 0 } else { run })
    layer.push(if @listed[d] { run } else { 0 })
  }

  spot = Spot { block: @blocks.tiles.number_of(block), layer: @layers.tiles.number_of(layer) }
  proof shape.numbers_differ(
    @blocks.tiles.sides,
    block,
    point_numbered(@blocks.tiles.sides, spot.block),
  )
  proof shape.numbers_differ(
    @layers.tiles.sides,
    layer,
    point_numbered(@layers.tiles.sides, spot.layer),
  )
  spot
}

pub fn Plan.chunk_at(self, spot: Spot) -> ChunkId {
  proved require @has(spot)
  claim result.array == @array and result.place.size == @axes.size
  claim every d, axis in @axes { result.place[d] == axis.chunk_of(@runs(spot)[d]) }

  runs = @runs(spot)
  ChunkId(@array, List.filled_by(@axes.size, d => @axes[d].chunk_of(runs[d])))
}

// The selected elements that are in this spot's chunk.
pub fn Plan.part(self, spot: Spot) -> Region {
  proved require @has(spot)
  claim result.size <= max_chunk_volume and result.ranges.size == @axes.size
  claim every d, axis in @axes { result.ranges[d] == axis.run(@runs(spot)[d]) }
  claim every d, axis in @axes { result.ranges[d].count <= axis.side }

  runs = @runs(spot)
  ranges = List.filled_by(@axes.size, d => @axes[d].run(runs[d]))
  proof region.size_by_sides(ranges, @array.chunk.sides)
  Region.new(ranges)
}

// The coordinates of a block's results, with just the index 0 along each listed axis.
pub spec fn Plan.box(self, block: Int) -> [Range] { @blocks.box(block) }

// A client is never shown the listed axes.
pub spec fn Plan.shown(self, ranges: [Range]) -> [Range] { kept_of(ranges, @listed) }

pub fn Plan.show(self, ranges: [Range]) -> List<Range> {
  require ranges.size == @listed.size
  claim result == @shown(ranges)

  var kept = List<Range>()
  for d, range in ranges {
    invariant kept == kept_of(ranges[..d], @listed[..d])

    if not @listed[d] { kept.push(range) }
  }

  kept
}

pub fn Plan.label(self, block: Int) -> Region {
  proved require 0 <= block < @block_count()
  claim result.ranges == @box(block) and result.size <= max_chunk_volume

  proof box_is_thin(self, block)
  @blocks.tile(block)
}

// The spot's run along each axis.
fn Plan.runs(self, spot: Spot) -> List<Int> {
  spec in_blocks = point_numbered(@blocks.tiles.sides, spot.block)
  spec in_layers = point_numbered(@layers.tiles.sides, spot.layer)

  proved require @has(spot)
  claim result.size == @axes.size and every d, run in result { 0 <= run < @axes[d].run_count() }
  claim every d, run in result {
    run == if @listed[d] { in_layers[d] } else { in_blocks[d] }
  }

  var runs = List.filled(@axes.size, 0), block = spot.block, layer = spot.layer
  for d in reverse 0..@axes.size {
    invariant runs.size == @axes.size and block >= 0 and layer >= 0
    invariant point_numbered(@blocks.tiles.sides[..d], block) == in_blocks[..d]
    invariant point_numbered(@layers.tiles.sides[..d], layer) == in_layers[..d]
    invariant every e in d..@axes.size {
      runs[e] == if @listed[e] { in_layers[e] } else { in_blocks[e] }
    }

    if @listed[d] {
      runs[d] = layer % @layers.tiles.sides[d]
      layer /= @layers.tiles.sides[d]
    } else {
      runs[d] = block % @blocks.tiles.sides[d]
      block /= @blocks.tiles.sides[d]
    }
  }

  runs
}

// The coordinates of the whole result.
pub spec fn Plan.result_ranges(self) -> [Range] { @shown(@axes.map(axis => axis.range)) }

// Whether it's a summary that would read its chunks many times, if it had little room for its
// running results.
pub spec fn Plan.is_large_summary(self) -> Bool {
  @kind is not none and size_of(@result_ranges()) > 512
}

spec fn Plan.chunks_per_result(self) -> Int {
  chunks: List<Extent> =
    range_list(0, @axes.size).map(d => if @listed[d] { @axes[d].run_count() } else { 1 })
  shape.product(chunks)
}

pub fn Plan.is_short_summary(self) -> Bool {
  claim result == (@kind is not none and @chunks_per_result() <= 8)

  @kind is not none and @layer_count() <= max_short_line
}

// The queue in which it may have to wait for memory. Only a large summary has one.
pub fn Plan.lane(self) -> Lane? {
  claim (result is not none) == @is_large_summary()
  claim if result is some(lane) { (lane is :short) == (@chunks_per_result() <= 8) }

  proof results_are_blocks(self)
  proof points.thin_axes_keep_order(@blocks.ranges(), @listed, 0)
  if @kind is none or @blocks.points.volume <= 512 { return none }
  if @is_short_summary() { :short } else { :wide }
}

pub proof fn slice_shows_all(plan: Plan, ranges: [Range]) {
  require plan.kind is none, ranges.size == plan.axes.size
  claim plan.shown(ranges) == ranges

  points.all_are_kept(ranges, plan.listed)
}

pub proof fn results_are_blocks(plan: Plan) {
  claim is_thin_where(plan.blocks.ranges(), plan.listed)
  claim plan.result_ranges() == plan.shown(plan.blocks.ranges())

  points.listed_ranges_are_ignored(
    plan.axes.map(axis => axis.range),
    plan.blocks.ranges(),
    plan.listed,
  )
}

pub proof fn box_is_thin(plan: Plan, block: Int) {
  require 0 <= block < plan.block_count()
  claim is_thin_where(plan.box(block), plan.listed) and size_of(plan.box(block)) <= max_chunk_volume

  region.size_by_sides(plan.box(block), plan.array.chunk.sides)
}

// A spot's part is its block's box along the kept axes, and its layer's along the listed ones.
pub proof fn part_is_block_and_layer(plan: Plan, spot: Spot) {
  spec kept = plan.box(spot.block)
  spec across = plan.layers.box(spot.layer)

  require plan.has(spot)

  claim size_of(across) <= max_chunk_volume
  claim every d, range in plan.part(spot).ranges {
    if plan.listed[d] {
      range == across[d] and kept[d].count == 1
    } else {
      range == kept[d] and across[d].count == 1
    }
  }

  grid.box_by_axis(plan.blocks, spot.block)
  grid.box_by_axis(plan.layers, spot.layer)
  region.size_by_sides(across, plan.array.chunk.sides)
}

proof fn runs_differ(plan: Plan, a: Spot, b: Spot) {
  require plan.has(a), plan.has(b), plan.runs(a) == plan.runs(b)
  claim a == b

  (blocks, layers) = (plan.blocks.tiles.sides, plan.layers.tiles.sides)
  prove point_numbered(blocks, a.block) == point_numbered(blocks, b.block)
  prove point_numbered(layers, a.layer) == point_numbered(layers, b.layer)
}

// A call recognizes the chunk that it asked for.
pub proof fn chunk_is_recognized(plan: Plan, spot: Spot) {
  require plan.has(spot)
  claim plan.locate(plan.chunk_at(spot)) == spot

  if plan.locate(plan.chunk_at(spot)) is some(found) { runs_differ(plan, found, spot) }
}

// A chunk has all of the part that a call takes from it.
pub proof fn chunk_covers_part(plan: Plan, chunk: Chunk, spot: Spot) {
  require plan.locate(chunk.id) == spot
  claim encloses(chunk.region.ranges, plan.part(spot).ranges)
}
