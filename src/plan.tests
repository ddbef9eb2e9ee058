import ./catalog
import ./samples

fn plan_for(selectors: List<Selector>, axes: [Int] = []) -> Plan {
  arrays = catalog.parse(["line:9:2", "heat:20x30x10:4x8x5"])
  summary = if axes.is_empty() { none } else { Summary { kind: :sum, axes } }
  Plan.new(arrays, Query { array: "heat", selectors, summary })
}

test "a plan has a spot for just the chunks in which something is selected" {
  selectors: List<Selector> = [
    Selector { start: 3, step: 9 },
    Selector { start: 7, stop: 25, step: 3 },
    Selector { start: 6, stop: 7 },
  ]

  plan = plan_for(selectors, [2, 0, 1].filter(_ => each(false, true)))
  var places = List<List<Index>>(), size = 0
  for block in 0..plan.block_count() {
    for layer in 0..plan.layer_count() {
      spot = Spot { block, layer }
      expect plan.locate(plan.chunk_at(spot)) == spot
      places.push(plan.chunk_at(spot).place)
      size += plan.part(spot).size
    }
  }

  expect places.sorted() == [[0, 0, 1], [0, 1, 1], [0, 2, 1], [3, 0, 1], [3, 1, 1], [3, 2, 1]]
  expect size == 2 * 6 * 1
  expect plan.locate(ChunkId(plan.array, [1, 0, 1])) is none
  expect plan.locate(ChunkId(plan.array, [0, 3, 1])) is none
  twin = Frozen.of(catalog.parse_array("cold:20x30x10:4x8x5"))
  expect plan.locate(ChunkId(twin, [0, 0, 1])) is none
}

test "a query has to fit its array" {
  all = Selector {}
  expect Plan.new([], Query { array: "heat", selectors: [all] }) fails :no_such_array
  expect plan_for([all, all]) fails :wrong_rank
  expect plan_for([all, all, all], [each(-1, 3)]) fails :no_such_axis
  expect plan_for([all, all, all], [1, 1, 3]) fails :no_such_axis
  expect plan_for([all, all, Selector { step: 0 }], [1, 0, 1]) fails :repeated_axis

  bad = each(
    Selector { start: -1 },
    Selector { start: 10 },
    Selector { stop: 11 },
    Selector { start: 4, stop: 4 },
    Selector { step: 0 },
  )
  expect plan_for([all, all, bad]) fails :bad_range
}

test "a step that's longer than any axis selects just its start" {
  step = each(1 << 31, (1 << 31) + 1, Int.max_value())
  range = plan_for([Selector { start: 3, step }, Selector {}, Selector {}]).axes[0].range
  expect range.start == 3 and range.count == 1
}

test "only a summary is short, and only one with over 512 results has a lane" {
  sum = some(Kind.sum)
  (kind, rows, columns, is_short, lane): (Kind?, Int, Int, Bool, Lane?) = each(
    (none, 8, 513, false, none),
    (sum, 8, 512, true, none),
    (sum, 8, 513, true, some(Lane.short)),
    (sum, 9, 512, false, none),
    (sum, 9, 513, false, some(Lane.wide)),
  )

  planned = samples.Band { rows, columns, kind }.plan()
  expect planned.is_short_summary() == is_short and planned.lane() == lane
}
