// What a client should be sent, worked out from README.md's words with no thought of chunks.
import fnv
import splitmix

// The indexes along each axis.
pub type Selection = List<List<Int>>

// A value and its coordinates.
pub type Cell = (List<Int>, Int)

pub fn indexes(start: Int, stop: Int, step: Int = 1) -> List<Int> {
  List
    .filled_by(stop, index => index)
    .filter(index => index >= start and (index - start) % step == 0)
}

// Every combination, in row-major order.
pub fn points(selection: [List<Int>]) -> List<List<Int>> {
  var found: List<List<Int>> = [[]]
  for along in selection {
    found = found.flat_map(point => along.map(index => point + [index]))
  }

  found
}

fn position(extents: [Int], point: [Int]) -> Int {
  var at = 0
  for d, index in point { at = at * extents[d] + index }
  at
}

pub fn element(name: Str, extents: [Int], point: [Int]) -> Int {
  i32.wrap(splitmix.mix(fnv.hash_64(name) +% u64(position(extents, point))))
}

pub fn slice(name: Str, extents: [Int], selection: Selection) -> List<Cell> {
  points(selection).map(point => (point, element(name, extents, point)))
}

// For each result, in row-major order, its coordinates and the points that it covers.
fn groups(selection: Selection, axes: [Int]) -> Map<List<Int>, List<List<Int>>> {
  kept = indexes(0, selection.size).filter(d => not axes.has(d))
  points(selection).group_by(point => kept.map(d => point[d]))
}

pub fn summary(
  kind: Str,
  name: Str,
  extents: [Int],
  selection: Selection,
  axes: [Int],
) -> List<Cell> {
  groups(selection, axes).map((at, covered) => {
    values = covered.map(point => element(name, extents, point))
    extreme =
      (if kind.ends_with("min") { values.min() } else { values.max() }) else panic("it's empty")
    holders = covered.filter(point => element(name, extents, point) == extreme)
    result = match kind {
      "sum" => values.sum()
      "min" | "max" => extreme
      else => holders.map(point => position(extents, point)).min() else panic("one holds it")
    }

    (at, result)
  })
}

pub fn sum(name: Str, extents: [Int], selection: Selection, axes: [Int]) -> List<Cell> {
  summary("sum", name, extents, selection, axes)
}

// Gives a piece's values their coordinates.
pub fn cells(label: Selection, offset: Int, values: [Int]) -> List<Cell> {
  all = points(label)
  List.filled_by(values.size, i => (all[offset + i], values[i]))
}
