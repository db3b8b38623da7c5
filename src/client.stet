// The analyst's side of a request: asking the desk, and putting the papers in her folder.
//
// With an analyst's name, the request is made straight on the desk's files, which only the officer
// can open. Without one it goes to the service, which knows the caller by her account.
import error
import file_trees { TreeWriter }
import json
import net
import streams { Buffer }
import ./bundle
import ./counter { Request }
import ./desk { Desk }
import ./names { Name }
import ./service { Reply }

pub type Trouble = not_served(why: Text) | refused(Text) | desk_failed

// Makes a request that's answered with text.
pub fn ask(folder: Path, analyst: Name?, request: Request) -> Text {
  if analyst is some(name) {
    :text(text) =
      counter.answer(desk.open(folder), name, request) else panic("this request has no papers")
    return text
  }

  var input = Buffer.new()
  :text(text) = exchange(connect(folder), request, edit input) else fail bundle.Problem.garbled
  text
}

// Makes a request that's answered with papers, and returns a line with their packet's name.
pub fn collect(folder: Path, analyst: Name?, request: Request, into: Path) -> Text {
  match analyst {
    some(name) => collect_from_desk(desk.open(folder), name, request, into)
    none => collect_from_service(folder, request, into)
  }
}

fn collect_from_desk(opened: Desk, analyst: Name, request: Request, into: Path) -> Text {
  deliver(into, (edit tree, edit granted) => {
    :papers(papers) = counter.answer(opened, analyst, request) else panic("this request has papers")
    granted = papers.packet
    var input = Buffer.new(), at: Size = 0
    bundle.unpack(edit tree, edit input, () => papers.file.next_at(edit at))
  })
}

fn collect_from_service(folder: Path, request: Request, into: Path) -> Text {
  deliver(into, (edit tree, edit granted) => {
    connection = connect(folder)
    var input = Buffer.new()
    :papers(packet) = exchange(connection, request, edit input) else fail bundle.Problem.garbled
    granted = packet
    bundle.unpack(edit tree, edit input, () => connection.next())
  })
}

// The folder is begun before `receive` asks for the papers, so that one which can't be made costs
// her no exposure. `receive` names the packet as soon as it's granted, since it may still fail
// after that.
fn deliver<E>(into: Path, receive: fn(edit TreeWriter, edit Name?) fails E | error.Error) -> Text {
  var granted: Name? = none
  bundle.create_folder(into, (edit tree) => receive(edit tree, edit granted)) catch e {
    if granted is some(packet) {
      Log.line("reviewdesk: {packet} is claimed, but wasn't delivered. Try again with fetch.")
    }

    fail e
  }

  "{granted else panic("the papers were delivered")}\n"
}

fn connect(folder: Path) -> net.Conn {
  net.connect_at("{folder}/socket") catch e { fail Trouble.not_served(e.operator_message()) }
}

// Whatever arrives after the reply stays in `input`.
fn exchange(connection: net.Conn, request: Request, edit input: Buffer) -> Reply {
  connection.add("{json.encode(request)}\n")
  frame = bundle.read_frame(edit input, () => connection.next())
  reply = json.decode<Reply>(frame) catch _ { fail bundle.Problem.garbled }
  match reply {
    :refused(why) => fail Trouble.refused(why)
    :failed => fail Trouble.desk_failed
    :text(_) | :papers(_) => reply
  }
}
