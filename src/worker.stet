// A worker is another copy of this program. It takes orders on standard input and replies on
// standard output, with a line of JSON for each.
import error
import io
import json { Json }
import system
import ./faults { Fault }
import ./storage { File, Storage, Trouble }
import ./workspace { Token, Workspace }

// The first line that a worker reads.
pub data Briefing { token: Token, faults: List<Fault> }

pub type Order =
  | write(Text)  // overwrite the main file, and keep it open

pub type Reply = done | trouble(Trouble)

pub Briefing is Json
pub Order is Json
pub Reply is Json

// What a worker keeps open between orders, and so still has when it's killed.
type Holdings { file: File? = none }

pub fn serve(folder: Path) {
  var input = io.stdin(), holdings = Holdings {}
  briefing = json.decode<Briefing>(input.read_line() else fail error.other("no briefing came"))
  workspace = Workspace.join(io.Folder.open_to_edit(folder), briefing.token)
  send(:done)
  while input.read_line() is some(line) {
    var storage = Storage(workspace, briefing.faults)
    order = json.decode<Order>(line)
    send(obey(order, edit storage, edit holdings) catch trouble { :trouble(trouble) })
  }
}

fn send(reply: Reply) {
  Console.print(json.encode(reply))

  // If nobody is listening, the survey has ended and this process is next.
  _ = system.Stdout.flush()
}

fn obey(order: Order, edit storage: Storage, edit holdings: Holdings) -> Reply {
  match order {
    :write(text) => {
      file = holdings.file.take() else storage.open_to_write(:main)
      storage.write(file, 0, text)
      holdings.file = file
      :done
    }
  }
}
