// Judges a race from what each process noted down, with times from a clock that they all share.
//
// The shared file always stands for a counter, which begins at 0 and which each save adds 1 to. So
// a load has to see at least the saves that ended before it began, and at most those that began
// before it ended. That one rule covers every strategy. Under a lock, a turn begins once it has the
// lock and ends as it lets go, and an update is a load as well as a save.
import ./readings { Reading }

// In nanoseconds.
pub data Span { start: Int, end: Int }

// Spans that only touch don't overlap, so a coarse clock invents neither overlaps nor violations.
fn Span.overlaps(self, other: Span) -> Bool { @start < other.end and other.start < @end }

pub type Outcome =
  | saved
  | loaded   // it only read, as does an update that finds no count to add to
  | locked   // a lock was won, and then released
  | refused  // a lock wasn't won

// One thing that a process did.
pub data Turn {
  process: Int,
  outcome: Outcome,
  whole: Span,
  contested: Span,           // the part that's under test, such as just the rename of a save
  held: Span? = none,        // from after a lock was granted until before it was released
  reading: Reading? = none,  // what a load found, or the load that an update begins with
  ran_freely: Bool = false,  // its process is known not to have been preempted during it
}

fn Turn.is_change(self) -> Bool { @outcome is :saved | :locked }

// When it could have been using the file. A wait for the lock is no part of that.
fn Turn.access(self) -> Span { @held else @whole }

// Two loads can't disturb each other, and nor can two turns of one process.
fn Turn.races(self, other: Turn) -> Bool {
  claim result == is_real_race(self, other)

  @process != other.process
    and (@is_change() or other.is_change())
    and @contested.overlaps(other.contested)
}

spec fn is_real_race(a: Turn, b: Turn) -> Bool {
  a.process != b.process
    and (a.outcome is :saved | :locked or b.outcome is :saved | :locked)
    and a.contested.start < b.contested.end
    and b.contested.start < a.contested.end
}

// How many of the turns raced another of them. Each overlap that's counted needs two of its own.
spec fn count_racers(turns: [Turn]) -> Int { turns.count(turn => raced_any(turn, turns)) }

spec fn raced_any(turn: Turn, turns: [Turn]) -> Bool {
  any other in turns { is_real_race(turn, other) }
}

// Counts the overlaps in which the calls really met. The span of a call whose process was preempted
// may be mostly time spent outside the call.
pub fn count_meetings(turns: [Turn]) -> Size {
  claim result <= turns.size
  claim 2 * result <= count_racers(turns.filter(turn => turn.ran_freely))

  count_overlaps(turns.filter(turn => turn.ran_freely))
}

// Counts pairs of turns that raced. A turn is in one pair at most, so a process that stalls through
// a thousand of another's turns adds one overlap, and not a thousand.
pub fn count_overlaps(turns: [Turn]) -> Size {
  claim result <= turns.size
  claim 2 * result <= count_racers(turns)

  var unpaired = List<Turn>(), pairs: Size = 0
  by_start = turns.sorted_by(later => later.contested.start)
  for done, turn in by_start {
    invariant every earlier in unpaired { turns.has(earlier) }
    invariant 2 * pairs + unpaired.count(one => raced_any(one, turns))
      <= by_start[..done].count(one => raced_any(one, turns))

    spec waiting = unpaired.count(one => raced_any(one, turns))
    unpaired.retain(earlier => earlier.contested.end > turn.contested.start)
    prove unpaired.count(one => raced_any(one, turns)) <= waiting
    if unpaired.find_where(earlier => earlier.races(turn)) is some(at) {
      prove turns.has(turn) and turns.has(unpaired[at])
      unpaired.remove(at)
      pairs += 1
    } else {
      unpaired.push(turn)
    }
  }

  pairs
}

pub table Symptom | description: Str {
  shared_lock     | "two processes held the lock at once"
  missing         | "a reader found no file"
  torn            | "a reader found a torn or empty value"
  stale           | "a reader missed a save that had already finished"
  invented        | "a reader saw a save that hadn't begun"
}

pub spec fn found_no_file(turn: Turn) -> Bool {
  turn.reading is some(:missing | :torn(:copy_missing))
}

pub spec fn found_unexcused_tear(turn: Turn, has_every_save: Bool) -> Bool {
  turn.reading is some(:torn(:impossible)) or (has_every_save and turn.reading is some(:torn(_)))
}

// Returns a symptom for each time that something went wrong. If a saver died or broke off, pass
// false for `has_every_save`, since a load may rightly have seen a save that no turn records, or a
// tear that the undo copy is there to repair.
pub fn symptoms(turns: [Turn], has_every_save: Bool) -> List<Symptom> {
  claim result.has(:missing) == turns.any(turn => found_no_file(turn))
  claim result.has(:torn) == turns.any(turn => found_unexcused_tear(turn, has_every_save))

  saves = turns.filter(turn => turn.outcome is :saved).sorted_by(save => save.access().end)
  starts = saves.map(save => save.whole.start).sorted()
  least = least_counts(saves)
  var found = List.filled(count_shared_holds(turns), Symptom.shared_lock)
  for turn in turns {
    reading = turn.reading else continue
    if reading.found_no_file() { found.push(:missing) }
    if reading.counts_as_tear(has_every_save) { found.push(:torn) }
    count = reading.count() else continue
    finished = saves.partition_point(save => save.access().end < turn.access().start)

    // Between updates the undo copy is one save behind, which is no fault of its own.
    if count < least[finished] - (if reading is :torn(_) { 1 } else { 0 }) {
      found.push(:stale)
    } else if has_every_save and count > starts.partition_point(start => start <= turn.whole.end) {
      found.push(:invented)
    }
  }

  found
}

// The least that the count can be after none of these saves, after the first, and so on. What an
// update loaded also takes in the saves of a racer that was lost. One that began from the undo copy
// may only have made the latest save again.
fn least_counts(saves: [Turn]) -> List<Int> {
  var counts: List<Int> = [0], count = 0
  for save in saves {
    if save.reading is not some(:torn(_)) { count += 1 }
    if save.reading?.count() is some(loaded) { count = max(count, loaded + 1) }
    counts.push(count)
  }

  counts
}

// Counts the holds that began while an earlier one was still going on.
fn count_shared_holds(turns: [Turn]) -> Size {
  var shared: Size = 0, free_at = Int.min_value()
  for hold in turns.filter_map(turn => turn.held).sorted_by(span => (span.start, span.end)) {
    if hold.start < free_at { shared += 1 }
    free_at = max(free_at, hold.end)
  }

  shared
}
