// What a call selects along one axis, and how that falls into the axis's chunks.
import ./shape { Extent, max_extent }

pub type Index = Int where 0 <= it < max_extent

// The indexes start, start + step and so on, of which there are `count`.
pub data Range { start: Index, step: Extent, count: Extent }
  where start + (count - 1) * step < max_extent

pub fn Range.single(index: Index) -> Range { Range { start: index, step: 1, count: 1 } }

pub fn Range.last(self) -> Index { @start + (@count - 1) * @step }

pub spec fn Range.has(self, index: Int) -> Bool {
  @start <= index <= @last() and (index - @start) % @step == 0
}

// The indexes from `start` up to but not including `stop`, as in Python's start:stop:step.
pub fn Range.between(start: Index, stop: Extent, step: Extent) -> Range {
  require start < stop
  claim result.start == start
    and result.step == step
    and result.last() < stop <= result.last() + step

  Range { start, step, count: (stop - 1 - start) / step + 1 }
}

// A range along an axis whose chunks are `side` long. The indexes that fall in one chunk are a
// *run*. Runs are numbered from 0, so a chunk that a long step jumps over has no number.
pub data Axis { range: Range, side: Extent }

// If so, each index is a run by itself. Otherwise no chunk is jumped over.
fn Axis.is_sparse(self) -> Bool { @range.step >= @side }

pub fn Axis.run_count(self) -> Extent {
  claim result <= @range.last() + 1

  if @is_sparse() { @range.count } else { @range.last() / @side - @range.start / @side + 1 }
}

pub fn Axis.chunk_of(self, run: Int) -> Index {
  require 0 <= run < @run_count()
  claim result * @side <= @range.last()

  if @is_sparse() { (@range.start + run * @range.step) / @side } else { @range.start / @side + run }
}

// Returns none if nothing is selected in this chunk.
pub fn Axis.run_in(self, chunk: Index) -> Index? {
  claim if result is some(run) { run < @run_count() and @chunk_of(run) == chunk }
  claim every run in 0..@run_count() {
    if @chunk_of(run) == chunk { result == run }
  }

  low = chunk * @side
  if low > @range.last() or low + @side <= @range.start { return none }
  if not @is_sparse() { return chunk - @range.start / @side }
  run = @count_below(low)
  if @range.start + run * @range.step < low + @side { run } else { none }
}

// The selected indexes that are in this run's chunk.
pub fn Axis.run(self, run: Int) -> Range {
  require 0 <= run < @run_count()
  claim result.count <= @side and result.last() <= @range.last()
  claim @chunk_of(run) * @side <= result.start and result.last() < @chunk_of(run) * @side + @side
  claim every index: Index {
    result.has(index) == (@range.has(index) and index / @side == @chunk_of(run))
  }

  low = @chunk_of(run) * @side
  start = @range.start + @count_below(low) * @range.step
  Range.between(start, min(low + @side, @range.last() + 1), @range.step)
}

// How many of the selected indexes are less than `index`.
fn Axis.count_below(self, index: Int) -> Index {
  require 0 <= index <= @range.last()

  if index <= @range.start { 0 } else { (index - 1 - @range.start) / @range.step + 1 }
}

// Every selected index is in one run, and in no other.
pub proof fn index_is_in_one_run(axis: Axis, index: Index) {
  require axis.range.has(index)
  claim axis.run_in(index / axis.side) is some(found)
    and every run in 0..axis.run_count() { axis.run(run).has(index) == (run == found) }
}

// How many of the selected indexes are in earlier runs.
pub spec fn Axis.count_before(self, run: Int) -> Int {
  if run <= 0 { return 0 }
  if run >= @run_count() { @range.count } else { @count_below(@chunk_of(run) * @side) }
}

// Each run takes up the selected indexes where the one before it left off.
pub proof fn runs_follow_on(axis: Axis, run: Int) {
  require 0 <= run < axis.run_count()
  claim axis.count_before(run) >= 0 and axis.run(run).step == axis.range.step
  claim axis.run(run).start == axis.range.start + axis.count_before(run) * axis.range.step
  claim axis.run(run).count == axis.count_before(run + 1) - axis.count_before(run)

  cases axis.is_sparse(), run == 0, run + 1 == axis.run_count()
}
