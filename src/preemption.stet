// Tells which of a racer's turns it took without being preempted.
//
// A call's span includes any time that its process was made to wait for a CPU, most often just
// before or after the call itself. Another call in that time overlaps the span, and meets nothing.
// A process that sleeps or waits for the storage gives up its CPU freely, and is still in its call.
import io
import ./protocols
import ./storage { Trouble }
import ./turns { Turn }

// In nanoseconds. Looking takes about as long as a quick turn, so turns are checked in batches.
const check_interval = 200_000

// The turns of one process, of which the first `checked` have been checked.
pub type Diary {
  pub readonly turns: List<Turn> = [],
  status: io.File,
  checked: Size = 0,
  checked_at: Int = 0,
  preemptions: Int = 0,
}

pub fn Diary.open() -> Diary {
  status = io.open("/proc/thread-self/status") catch e { fail unreadable("{e}") }
  var diary = Diary { status }
  diary.check()
  diary
}

pub fn Diary.add(edit self, turn: Turn) {
  @turns.push(turn)
  if turn.whole.end - @checked_at >= check_interval { @check() }
}

// Vouches for the turns since the last check, unless there has been a preemption since then.
pub fn Diary.check(edit self) {
  preemptions = count_preemptions(@status)
  if preemptions == @preemptions {
    for edit turn in @turns[@checked..] { turn.ran_freely = true }
  }

  @preemptions = preemptions
  @checked = @turns.size
  @checked_at = protocols.now()
}

fn count_preemptions(status: io.File) -> Int {
  text = status.handle.read_all() catch reason { fail unreadable("{reason}") }
  find_count(text) else fail unreadable("the kernel doesn't count them")
}

fn find_count(status: [u8]) -> Int? {
  rest = try status.cut_bytes("\nnonvoluntary_ctxt_switches:").1
  rest.cut('\n').0.trim().to_int()
}

fn unreadable(why: Str) -> Trouble { Trouble { message: "preemptions can't be counted: {why}" } }
