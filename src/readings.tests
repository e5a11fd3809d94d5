test "a witness keeps the first read that can't be excused, or else a tear that can" {
  (readings, kept, changes): (List<Reading>, Reading?, Int) = each(
    ([:whole(1), :whole(2)], none, 0),
    ([:torn(:pending), :torn(:restored(1)), :whole(2), :torn(:pending)], :torn(:pending), 1),
    ([:torn(:pending), :torn(:copy_missing), :torn(:impossible)], :missing, 2),
    ([:torn(:pending), :torn(:impossible), :missing], :torn(:impossible), 2),
    ([:missing, :torn(:pending), :missing], :missing, 1),
  )

  var witness = Witness(), changed = 0
  for reading in readings {
    if witness.note(reading) { changed += 1 }
  }

  expect (witness.kept, changed) == (kept, changes)
}
