// A list of moments that always has its latest at hand, even after that one is removed.
//
// The positions form a tree, as in a heap, and each knows the latest moment at or below it. So a
// change only has to go up one branch.

// A wider tree makes a report faster, and a removal slower.
const fanout = 4

internal type MomentTree {
  internal readonly moments: List<Moment>,

  // For each position, the latest of its own moment and those below it.
  peaks: List<Moment>,
}
  claim @peaks.size == @moments.size
  claim every position in 0..@moments.size { is_peak(@peaks[position], @moments, @peaks, position) }

internal fn MomentTree.new() -> MomentTree { MomentTree { moments: [], peaks: [] } }

internal fn MomentTree.latest(self) -> Moment? {
  claim (result is none) == @moments.is_empty()
  claim if result is some(latest) {
    every position in 0..@moments.size { @moments[position] <= latest }
  }

  claim if result is some(latest) { @moments.has(latest) }

  proof if not @moments.is_empty() {
    prove every position in 0..@moments.size { @peaks[position] <= @peaks[0] } by {
      top_is_highest(self, position)
    }

    peak_is_a_moment(self, 0)
  }

  @peaks.first()
}

internal fn MomentTree.push(edit self, moment: Moment) {
  claim @moments == old @moments + [moment]

  @moments.push(moment)
  @peaks.push(moment)
  if @moments.size > 1 {
    raise_peaks(edit @peaks, @moments, parent_of(@moments.size - 1), moment)
  }
}

// Moves the moment at a position to one that's no earlier.
internal fn MomentTree.advance(edit self, position: Size, moment: Moment) {
  proved require position < @moments.size, @moments[position] <= moment

  claim @moments.size == old @moments.size
  claim every each in 0..@moments.size {
    @moments[each] == if each == position { moment } else { (old self).moments[each] }
  }

  @moments[position] = moment
  raise_peaks(edit @peaks, @moments, position, moment)
}

// The last moment takes the place of the one that's removed, as in a Map.
internal fn MomentTree.swap_remove(edit self, position: Size) {
  proved require position < @moments.size

  claim @moments.size == old @moments.size - 1
  claim every each in 0..@moments.size {
    @moments[each] == (old self).moments[if each == position { @moments.size } else { each }]
  }

  last = @moments.size - 1
  @moments[position] = @moments[last]
  mend_peaks(edit @peaks, @moments, position)

  @moments.truncate(last)
  @peaks.truncate(last)
  if last > 0 { mend_peaks(edit @peaks, @moments, parent_of(last)) }
}

fn parent_of(position: Size) -> Int { (position - 1) / fanout }

// Puts the peaks right after `moment` has appeared at `start` or just below it. It's quicker than
// `mend_peaks`, since it needn't look at any other branch.
fn raise_peaks(edit peaks: List<Moment>, moments: [Moment], start: Size, moment: Moment) {
  proved require start < peaks.size, are_peaks_except(moments, peaks, start)
  proved require is_peak(max(peaks[start], moment), moments, peaks, start)

  claim peaks.size == moments.size
  claim every each in 0..peaks.size { is_peak(peaks[each], moments, peaks, each) }

  var position = start
  while peaks[position] < moment {
    // Only this position's peak can be out of date.
    invariant position < peaks.size and are_peaks_except(moments, peaks, position)

    // All that it can be missing is `moment`.
    invariant is_peak(max(peaks[position], moment), moments, peaks, position)
    decreases position

    peaks[position] = moment
    if position == 0 { return }
    position = parent_of(position)
  }
}

// Puts the peaks right after any change at `start` or just below it.
fn mend_peaks(edit peaks: List<Moment>, moments: [Moment], start: Size) {
  proved require start < peaks.size, are_peaks_except(moments, peaks, start)

  claim peaks.size == moments.size
  claim every each in 0..peaks.size { is_peak(peaks[each], moments, peaks, each) }

  var position = start
  loop {
    invariant position < peaks.size and are_peaks_except(moments, peaks, position)
    decreases position

    peak = peak_at(moments, peaks, position)
    if peak == peaks[position] { return }
    peaks[position] = peak
    if position == 0 { return }
    position = parent_of(position)
  }
}

fn peak_at(moments: [Moment], peaks: [Moment], position: Size) -> Moment {
  proved require position < peaks.size, peaks.size == moments.size

  claim is_peak(result, moments, peaks, position)

  var peak = moments[position]
  first_child = fanout * position + 1
  for child in first_child..min(first_child + fanout, peaks.size) { peak = max(peak, peaks[child]) }
  peak
}

// Whether `peak` is the latest of a position's own moment and its children's peaks.
spec fn is_peak(peak: Moment, moments: [Moment], peaks: [Moment], position: Int) -> Bool {
  own = moments.get(position) else return false
  own <= peak
    and (every child in 1..peaks.size { parent_of(child) != position or peaks[child] <= peak })
    and (own == peak
      or any child in 1..peaks.size { parent_of(child) == position and peaks[child] == peak })
}

spec fn are_peaks_except(moments: [Moment], peaks: [Moment], position: Int) -> Bool {
  peaks.size == moments.size and every each in 0..peaks.size {
    each == position or is_peak(peaks[each], moments, peaks, each)
  }
}

proof fn top_is_highest(tree: MomentTree, position: Int) {
  require 0 <= position < tree.peaks.size
  decreases position

  claim tree.peaks[position] <= tree.peaks[0]

  if position > 0 { top_is_highest(tree, parent_of(position)) }
}

proof fn peak_is_a_moment(tree: MomentTree, position: Int) {
  require 0 <= position < tree.peaks.size
  decreases tree.peaks.size - position

  claim tree.moments.has(tree.peaks[position])

  prove every child in 1..tree.peaks.size {
    parent_of(child) != position or tree.moments.has(tree.peaks[child])
  } by {
    peak_is_a_moment(tree, child)
  }
}
