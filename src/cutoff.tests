fn in_utc(text: Str) -> Text? { Cutoff.read(text)?.text() }

test in_utc {
  "2027-01-05"                        => "2027-01-05T00:00:00.000Z"
  "2028-02-29"                        => "2028-02-29T00:00:00.000Z"
  "9999-12-31"                        => "9999-12-31T00:00:00.000Z"
  "2027-01-05T10:00:00+01:00"         => "2027-01-05T09:00:00.000Z"
  "2027-01-04T23:30:00-05:00"         => "2027-01-05T04:30:00.000Z"
  "2027-01-05t09:00:00.5z"            => "2027-01-05T09:00:00.500Z"
  "2027-01-05T09:00:00.250001999999Z" => "2027-01-05T09:00:00.250001Z"
  "1969-12-31T23:59:59.9999999Z"      => "1969-12-31T23:59:59.999999Z"
  "2016-12-31T23:59:60Z"              => "2017-01-01T00:00:00.000Z"
}

test "anything but a date or an RFC 3339 timestamp is refused" {
  text = each(
    "",
    "yesterday",
    "2027-02-29",
    "2027-1-5",
    "20270105",
    " 2027-01-05",
    "2027-01-05Z",
    "2027-01-05T09:00Z",
    "2027-01-05T09:00:00",
    "2027-01-05T24:00:00Z",
    "2027-01-05T09:00:00,5Z",
    "2027-01-05 09:00:00Z",
    "2027-01-05T09:00:00+01",
    "2027-01-05T09:00:00+0100",
    "2027-01-05T09:00:00+24:00",
    "9999-12-31T23:59:59-01:00",
  )
  expect Cutoff.read(text) is none
}

type MicrosSince1970 = Int where 0 <= it <= time.max_millis * 1000

test "a time that's pasted from a Started line is that very moment" (micros: MicrosSince1970) {
  started = Moment.epoch() + 1us * micros
  expect Cutoff.read(time.format(started))?.moment == started
}
