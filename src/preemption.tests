import system { Disk, FakeDisk, Fs }
import unix { FakeProcess, FileControl, FileInfo, Process }
import ./turns { Span }

with Fs, Disk, FileInfo, FileControl = FakeDisk.new(), Process = FakeProcess.new()

fn set_switches(voluntary: Int, involuntary: Int) {
  Fs.files["/proc/thread-self/status"] = copy "Name:\tsurveyor\nvoluntary_ctxt_switches:\t{voluntary}\nnonvoluntary_ctxt_switches:\t{involuntary}\n".bytes
}

fn turn_lasting(length: Duration) -> Turn {
  start = protocols.now()
  Process.time_asleep += length
  span = Span { start, end: protocols.now() }
  Turn { process: 0, outcome: :saved, whole: span, contested: span }
}

type Step = quick_turn | slow_turn | blocked_turn | preempted_turn

test "a preempted turn is never vouched for, and a slow or blocked one after it is" (
  steps: List<Step>,
) {
  var voluntary = 3, involuntary = 7
  set_switches(voluntary, involuntary)
  var diary = Diary.open()
  for step in steps {
    if step is :blocked_turn { voluntary += 1 }
    if step is :preempted_turn { involuntary += 1 }
    set_switches(voluntary, involuntary)
    diary.add(turn_lasting(if step is :slow_turn | :blocked_turn { 1ms } else { 10us }))
  }

  diary.check()
  expect diary.turns.size == steps.size
  for at, step in steps {
    if step is :preempted_turn { expect not diary.turns[at].ran_freely }
    is_alone_in_batch = at > 0 and steps[at - 1..=at].all(one => one is :slow_turn | :blocked_turn)
    if is_alone_in_batch or not steps.has(:preempted_turn) { expect diary.turns[at].ran_freely }
  }
}

test "a turn isn't vouched for until it has been checked" {
  set_switches(0, 0)
  var diary = Diary.open()
  diary.add(turn_lasting(10us))
  expect not diary.turns[0].ran_freely
  diary.check()
  expect diary.turns[0].ran_freely
}

test "a race breaks off if preemptions can't be counted" {
  expect Diary.open() fails Trouble { violates: none, .. }
  Fs.files["/proc/thread-self/status"] = copy "Name:\tsurveyor\nvoluntary_ctxt_switches:\t1\n".bytes
  expect Diary.open() fails Trouble { violates: none, .. }
}
