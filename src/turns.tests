import ./samples { load_turn, turn }

test "turns that only touch, or that only read, didn't race" {
  expect count_overlaps([]) == 0
  expect count_overlaps([turn(0, :saved, 0), load_turn(1, :whole(1), 5, length: 4)]) == 0
  expect count_overlaps([load_turn(0, :whole(0), 0), load_turn(1, :whole(0), 1, length: 8)]) == 0
  expect count_overlaps([load_turn(1, :whole(1), 4), turn(0, :saved, 0)]) == 1
}

test "only the contested part of a turn can overlap" {
  save = Turn { ..turn(0, :saved, 0, length: 100), contested: Span { start: 90, end: 100 } }
  expect count_overlaps([save, load_turn(1, :whole(0), 10, length: 10)]) == 0
}

test "calls met only if neither process was preempted" {
  (first, second) = (each(false, true), each(false, true))
  turns = [
    Turn { ..turn(0, :saved, 0), ran_freely: first },
    Turn { ..load_turn(1, :whole(1), 4), ran_freely: second },
  ]
  expect count_overlaps(turns) == 1
  expect count_meetings(turns) == if first and second { 1 } else { 0 }
}

test "a stalled process is one overlap" {
  reads = List.filled_by(1000, i => load_turn(1, :whole(0), 1 + 2 * i, length: 1))
  expect count_overlaps(reads + [turn(0, :saved, 0, length: 5000)]) == 1
}

test "a load during a save may see either count, and no other" {
  saves = [turn(0, :saved, 0), turn(0, :saved, 10, length: 10)]
  expect symptoms(saves + [load_turn(1, :whole(each(1, 2)), 12, length: 2)], true) == []
  expect symptoms(saves + [load_turn(1, :whole(0), 12, length: 2)], true) == [Symptom.stale]
  expect symptoms(saves + [load_turn(1, :whole(3), 12, length: 2)], true) == [Symptom.invented]
  expect symptoms(saves + [load_turn(1, :whole(3), 12, length: 2)], false) == []
}

test "under a lock, a load has to see a save that had let go, though it was still unlocking" {
  save = Turn {
    ..turn(0, :saved, 0, length: 30),
    held: Span { start: 1, end: 10 },
    reading: :whole(0),
  }

  granted = each(10, 11)
  load = Turn { ..load_turn(1, :whole(0), 2, length: 18), held: Span { start: granted, end: 19 } }
  expect symptoms([load, save], true) == if granted == 11 { [Symptom.stale] } else { [] }
}

// Few times and counts, so that ties are common.
type Small = Int where 0 <= it <= 6
type Kind = save | load | miss | tear | lock | refusal
data Sketch { process: Small, kind: Kind, count: Small, start: Small, length: Small }

fn Sketch.turn(self) -> Turn {
  start = 2 * @start
  match @kind {
    :save => turn(@process, :saved, start, @length)
    :load => load_turn(@process, :whole(@count), start, @length)
    :miss => load_turn(@process, :missing, start, @length)
    :tear => load_turn(@process, :torn(:impossible), start, @length)
    :lock => turn(@process, :locked, start, @length)
    :refusal => turn(@process, :refused, start, @length)
  }
}

test "the judge agrees with comparing every pair of turns" (sketches: List<Sketch>) {
  turns = sketches.map(sketch => sketch.turn())
  var stale = 0, invented = 0, has_race = false, has_shared_lock = false
  for i, a in turns {
    if a.reading is some(:whole(count)) {
      if count < turns.count(b => b.outcome is :saved and b.whole.end < a.whole.start) {
        stale += 1
      }

      if count > turns.count(b => b.outcome is :saved and b.whole.start <= a.whole.end) {
        invented += 1
      }
    }

    for b in turns[..i] {
      if a.whole.start >= b.whole.end or b.whole.start >= a.whole.end { continue }
      changes = [a, b].count(one => one.outcome is :saved | :locked)
      if changes > 0 and a.process != b.process { has_race = true }
      if a.outcome is :locked and b.outcome is :locked { has_shared_lock = true }
    }
  }

  found = symptoms(turns, true)
  expect (count_overlaps(turns) > 0) == has_race
  expect found.has(:shared_lock) == has_shared_lock
  expect found.count(one => one is :stale) == stale
  expect found.count(one => one is :invented) == invented
  expect found.count(one => one is :missing) == sketches.count(sketch => sketch.kind is :miss)
  expect found.count(one => one is :torn) == sketches.count(sketch => sketch.kind is :tear)
}
