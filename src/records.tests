fn encoded(writer: Int, number: Int) -> List<u8> { Record { writer, number }.encode(64) }

fn flaws_of(pieces: [List<u8>], appended: [Size]) -> List<Text> {
  scan(pieces.flat_map(piece => piece))
    .flaws(appended, has_every_append: true)
    .map(flaw => "{flaw.count}: {flaw.description}")
}

test "a record reads back" (writer: u8, number: u32, filler: u16) {
  record = Record { writer, number }
  expect decode(record.encode(20 + Int(filler))) == record
}

test "a record that's cut, extended or mixed with the next doesn't" {
  (first, second, at) = (encoded(0, 1), encoded(0, 2), each(9..64))
  expect decode(first[..at]) is none
  expect decode(first + second[..at]) is none
  expect decode(second[..at] + first[at..]) is none
}

test "a scan finds the records on both sides of a torn one" {
  kept = each(1..64)
  journal = scan(encoded(0, 1) + encoded(0, 2)[..kept] + encoded(1, 1))
  expect journal.records == [Record { writer: 0, number: 1 }, Record { writer: 1, number: 1 }]
  expect journal.stray_bytes == kept
}

test "each way that a journal can go wrong is a flaw" {
  (a1, a2, b1) = (encoded(0, 1), encoded(0, 2), encoded(1, 1))
  expect flaws_of([a1, b1, a2], [2, 1]) == []
  expect flaws_of([], [0, 0]) == []
  expect flaws_of([a1, b1], [2, 1]) == ["1: an append reported success and wasn't in the file"]
  expect flaws_of([a2, b1, a1], [2, 1]) == ["1: one process's appends were out of order"]
  expect flaws_of([a1[..30], b1, a1[30..]], [1, 1]) == ["1: appends were torn or interleaved"]
  expect flaws_of([a1, [0], b1], [1, 1]) == ["1: appends were torn or interleaved"]
  expect flaws_of([a1, a1, a2, b1], [1])
    == ["3: a record was in the file more often than it was appended"]
}
