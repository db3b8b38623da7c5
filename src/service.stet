// Serves analysts at the desk's Unix socket, so that they need no access to its files. The kernel
// says who is calling, and nothing in a request can.
//
// A connection carries one request, as a line of JSON. The reply is a frame of JSON, which a bundle
// may follow.
import error
import io
import json { Json }
import net
import sockets { Sockets }
import server/listener { Connection, EndReason }
import ./bundle
import ./counter { Answer, Request }
import ./desk { Desk }
import ./ledger { has_account }
import ./names { Name }
import ./refusals { Refusal }

// A request holds one name at most.
const max_request_bytes = 1024

pub type Reply = text(Text) | papers(Name) | refused(Text) | failed

pub Reply is Json

// Returns after SIGTERM.
pub fn serve(folder: Path) {
  opened = desk.open(folder)
  _ = desk.look(opened)  // A desk that can't be used is reported now, and not to the first analyst.

  // A socket can only be made by its path, which has to lead to this desk before and after.
  desk.check_safe_to_use(opened)
  socket = net.listen_at("{folder}/socket")
  desk.check_safe_to_use(opened)
  if Sockets.set_permissions(socket, 0o666, none, none) is not :done {
    fail error.other("the socket couldn't be opened to other users")
  }

  Log.line("reviewdesk: serving analysts")
  listener.serve_on(
    socket,
    listener.Options {
      files_per_connection: 4,
      memory_per_connection: 1 << 20,
      request_read_timeout: 10s,
    },
    () => Net.accept(socket),
    (edit connection) => handle(opened, edit connection),
    (_, _) => {},
  )
}

fn handle(opened: Desk, edit connection: Connection) {
  // The request is made as the analyst whose account the kernel named, and in no other way.
  claim before counter.answer(_, analyst, _) {
    any Sockets.peer_credentials returned :known(caller) {
      last desk.look returned ledger and has_account(ledger, analyst, caller.user)
    }
  }

  claim never uses files except [desk.look, counter.answer, io.File.read_with]

  :known(caller) = Sockets.peer_credentials(connection.socket) else fail EndReason.aborted
  line = connection.read_line(max_request_bytes)
  request = json.decode<Request>(line) catch _ {
    return reply(edit connection, :refused("that isn't a request"))
  }

  answer = answer_user(opened, caller.user, request) catch e {
    return reply(edit connection, match e {
      Refusal(refusal) => :refused(refusal.message())
      desk.Fault(fault) => log_failure(fault.message())
      io.Error(cause) => log_failure(cause.unquoted())
    })
  }

  match answer {
    :text(text) => reply(edit connection, :text(text))
    :papers(papers) => {
      reply(edit connection, :papers(papers.packet))
      papers.file.read_with(piece => connection.send(piece)) catch io.Error(cause) {
        Log.line("reviewdesk: {cause}")
        fail EndReason.aborted
      }
    }
  }
}

fn answer_user(opened: Desk, uid: Int, request: Request) -> Answer {
  analyst = desk.look(opened).analyst_with_uid(uid) else fail Refusal.unknown_account(uid)
  counter.answer(opened, analyst, request)
}

// The details are for the officer, since they can name another analyst's packet.
fn log_failure(message: Str) -> Reply {
  Log.line("reviewdesk: {message}")
  :failed
}

fn reply(edit connection: Connection, message: Reply) {
  connection.send(bundle.frame(json.encode(message)))
}
