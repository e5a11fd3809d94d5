// Starts workers, talks to them and stops them.
import exec { Exec }
import json
import net
import streams
import system
import tasks
import ./storage { Trouble }
import ./worker { Briefing, Order, Reply }

// Storage that takes longer than this over one order has hung.
const reply_limit = 60s

// How long an interrupted survey still waits for a reply. A round of a race takes up to a second.
const parting_limit = 3s

pub data Launcher { folder: Path, briefing: Briefing }

pub type Worker {
  child: exec.Child,
  input: net.ConnId,
  output: net.ConnId,
  lines: streams.LineReader,
}

// Runs `work` with `count` workers that are ready. However it ends, they're stopped and waited for,
// so that none writes to the workspace while it's being swept.
pub fn Launcher.with_workers(self, count: Size, work: fn(edit [Worker]) fails Trouble) {
  var workers = List<Worker>(), failure: Trouble? = none
  {
    for _ in 0..count { workers.push(@start()) }
    for edit worker in workers { worker.tell(json.encode(@briefing)) }
    for edit worker in workers { _ = worker.receive() }
    work(edit workers)
  } catch trouble {
    failure = trouble
  }

  for worker in workers { _ = exec.stop(worker.child, :kill, 0s) }
  if failure is some(trouble) { fail trouble }
}

fn Launcher.start(self) -> Worker {
  options = exec.Start {
    input: :pipe,
    output: :pipe,
    error: :inherit,
    group: :new_group,  // Ctrl-C is for the survey, which then stops its workers.
    input_permit: exec.any_input(),
  }

  child = match exec.start("/proc/self/exe worker -- {exec.any_argument(@folder)}", options) {
    :started(started) => started
    :not_runnable => fail Trouble { message: "a worker can't be run" }
    :failed(cause) => fail Trouble { message: "a worker didn't start: {cause}" }
  }

  input = Exec.stream(child, :input) else panic("the input is a pipe")
  output = Exec.stream(child, :output) else panic("the output is a pipe")
  Worker { child, input, output, lines: streams.LineReader.new(system.no_limit) }
}

fn Worker.tell(self, line: Str) {
  @input.add("{line}\n") catch e {
    fail Trouble { message: "a worker couldn't be reached: {e}" }
  }
}

pub fn Worker.send(self, order: Order) { @tell(json.encode(order)) }

// A reply may hold a violation, so an interruption only shortens the wait for it.
fn Worker.next_line(edit self) -> Bool {
  tasks.limit_waits(reply_limit, () => @output.next_line(edit @lines)) catch e {
    if not tasks.is_canceled() { fail e }
    tasks.uncanceled(parting_limit, () => @output.next_line(edit @lines))
  }
}

// Returns the next reply, or none once the worker has ended.
fn Worker.next_reply(edit self) -> Reply? {
  has_line = @next_line() catch e { fail Trouble { message: "a worker didn't answer: {e}" } }
  if not has_line { return none }
  reply = json.decode<Reply>(@lines.line()) catch e { panic("a worker's reply is unreadable: {e}") }
  if reply is :trouble(trouble) { fail trouble }
  reply
}

pub fn Worker.receive(edit self) -> Reply {
  @next_reply() else fail Trouble { message: "a worker ended unexpectedly" }
}

pub fn Worker.ask(edit self, order: Order) -> Reply {
  @send(order)
  @receive()
}

// Sends SIGKILL, waits for the process to be gone, and returns the replies that weren't read yet.
pub fn Worker.kill(edit self) -> List<Reply> {
  if Exec.signal(@child, :kill, false) is :failed(reason) {
    fail Trouble { message: "a worker couldn't be killed: {reason}" }
  }

  var last_words = List<Reply>()
  while @next_reply() is some(reply) { last_words.push(reply) }
  if tasks.limit_waits(reply_limit, () => exec.wait_for_end(@child)) is not :killed(9) {
    fail Trouble { message: "a worker didn't end by the kill" }
  }

  last_words
}
