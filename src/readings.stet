// What a read of the counter found, and when a tear counts in a race. kills.stet says when one
// counts around a kill.
//
// A tear is a main file that holds no whole value, which includes an empty one. An update keeps an
// undo copy to fall back on, and the other ways of saving keep none.

pub type Reading =
  | whole(Int)  // the main file held this count
  | missing     // there was no main file
  | torn(Repair)

// What came of the undo copy after a tear.
pub type Repair =
  | restored(Int)  // it held this count
  | pending        // the reader had yet to try it
  | copy_missing   // its file was gone
  | impossible     // it was torn too, or none is kept

// The count that the reader came away with, from either file.
pub fn Reading.count(self) -> Int? {
  if self is :whole(count) | :torn(:restored(count)) { count } else { none }
}

pub fn Reading.found_no_file(self) -> Bool { self is :missing | :torn(:copy_missing) }

// A tear counts, even if the undo copy is whole. But a saver that died or broke off may have left
// one for that copy to repair, so without `has_every_save` it counts only if it's beyond repair.
pub fn Reading.counts_as_tear(self, has_every_save: Bool) -> Bool {
  self is :torn(repair) and (has_every_save or repair is :impossible)
}

// The one worst thing that it found, with no count, or none if it found nothing wrong.
pub fn Reading.worst_part(self) -> Reading? {
  match self {
    :whole(_) => none
    :missing | :torn(:copy_missing) => :missing
    :torn(:impossible) => :torn(:impossible)
    :torn(:pending | :restored(_)) => :torn(:pending)
  }
}

// Keeps one bad read of a process's round, in case the turn that made it is never brought back.
pub type Witness { pub readonly kept: Reading? = none }

pub fn Witness.new() -> Witness { Witness {} }

// Keeps the first bad read, except that a tear that may yet be excused gives way to one that can't
// be. Returns whether that changed what's kept.
pub fn Witness.note(edit self, reading: Reading) -> Bool {
  worst = reading.worst_part() else return false
  is_news = @kept is none | some(:torn(:pending)) and @kept != worst
  if is_news { @kept = worst }
  is_news
}
