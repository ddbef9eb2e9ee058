// Small arrays and calls that several modules' tests share.
import ./axis { Index, Range }
import ./catalog { Array }
import ./chunk { ChunkId, cached_bytes }
import ./model { Cell }
import ./piece { Piece }
import ./plan { Kind, Plan, Query, Selector, Summary }

pub const extents: List<Int> = [9, 7, 10]

pub fn heat() -> Frozen<Array> {
  Frozen.of(catalog.parse_array("heat:9x7x10:2x3x4")) catch _ { panic("it's valid") }
}

// What a whole chunk of `heat` takes in the cache.
pub const heat_chunk_bytes = cached_bytes(2 * 3 * 4)

pub fn chunk_at(place: [Index]) -> ChunkId { ChunkId(heat(), place) }

type Small = Int where 0 <= it < 10

// Any range that fits one axis can be made from these.
pub data Cut { a: Small, b: Small, step: Small }

// Any summary of `heat` can be made from these.
pub data Along { kind: Kind, first: AxisNumber, others: OtherAxes = [] }

type AxisNumber = Int where 0 <= it < 3
type OtherAxes = List<AxisNumber> where it.size <= 2

pub fn sum_along(axis: AxisNumber) -> Along? { Along { kind: :sum, first: axis } }

fn Along.summary(self) -> Summary {
  Summary { kind: @kind, axes: Set.of([@first] + @others).keys() }
}

// A call on `heat`.
pub data Sample { x: Cut, y: Cut, z: Cut, along: Along? = none }

pub const everything = Sample {
  x: Cut { a: 0, b: 8, step: 0 },
  y: Cut { a: 0, b: 6, step: 0 },
  z: Cut { a: 0, b: 9, step: 0 },
}

fn Sample.ranges(self) -> List<(Int, Int, Int)> {
  List.filled_by(3, d => {
    cut = [@x, @y, @z][d]
    (a, b) = (cut.a % extents[d], cut.b % extents[d])
    (min(a, b), max(a, b) + 1, cut.step + 1)
  })
}

pub fn Sample.plan(self) -> Plan {
  selectors = @ranges().map(((start, stop, step)) => Selector { start, stop, step })
  Plan.new([heat()], Query { array: "heat", selectors, summary: @along?.summary() }) catch _ {
    panic("it fits")
  }
}

pub fn Sample.touches(self, chunk: ChunkId) -> Bool {
  for d, (start, stop, step) in @ranges() {
    side = chunk.array.chunk.sides[d]
    if not model.indexes(start, stop, step).any(index => index / side == chunk.place[d]) {
      return false
    }
  }

  true
}

pub fn Sample.expected(self) -> List<Cell> {
  selection = @ranges().map(((start, stop, step)) => model.indexes(start, stop, step))
  summary = @along?.summary() else return model.slice("heat", extents, selection)
  model.summary(summary.kind.name, "heat", extents, selection, summary.axes)
}

// A call on `broad`, whose chunks have more totals than a call's own room holds. It takes the first
// `columns` of each of its rows, and a summary runs down the columns.
pub data Band { first_row: Int = 0, rows: Int, columns: Int, kind: Kind? = some(:sum) }

// The rows of a short summary and of a wide one, and enough columns for either to wait.
pub type ShortLayers = Int where 1 <= it <= 8
pub type WideLayers = Int where 9 <= it <= 12
pub type Width = Int where 513 <= it <= 4000

// What a chunk of `broad` takes in the cache.
pub const band_chunk_bytes = cached_bytes(2000)

pub fn Band.plan(self) -> Plan {
  array = catalog.parse_array("broad:100x12000:1x2000") catch _ { panic("it's valid") }
  selectors: List<Selector> = [
    Selector { start: @first_row, stop: @first_row + @rows },
    Selector { stop: @columns },
  ]
  summary = @kind.map(kind => Summary { kind, axes: [0] })
  query = Query { array: "broad", selectors, summary }
  Plan.new([Frozen.of(array)], query) catch _ { panic("it fits") }
}

pub fn Band.expected(self) -> List<Cell> {
  selection: model.Selection = [
    model.indexes(@first_row, @first_row + @rows),
    model.indexes(0, @columns),
  ]
  kind = @kind else return model.slice("broad", [100, 12000], selection)
  model.summary(kind.name, "broad", [100, 12000], selection, [0])
}

fn indexes(range: Range) -> List<Int> {
  List.filled_by(range.count, i => range.start + i * range.step)
}

pub fn cells(pieces: [Piece]) -> List<Cell> {
  pieces.flat_map(piece => {
    values = match piece.values {
      :of_i32(elements) => elements.map(element => Int(element))
      :of_i64(sums) => sums
      :of_i128(_) => panic("no sample is that large")
    }

    model.cells(piece.label.map(indexes), piece.offset, values)
  })
}

// A slice, and then each kind of summary.
pub const every_kind: List<Kind?> = [none, :sum, :min, :max, :argmin, :argmax]
