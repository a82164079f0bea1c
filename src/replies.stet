// What a command replies, and how that's sent.
import server/listener
import ./access { Admin, Caller }
import ./histogram { Name }
import ./list_replies
import ./saving
import ./wording

pub type Reply =
  | text(Text)
  | once_saved(text: Text, baseline: Name)  // It's sent only when its command is on the disk.
  | listing(Admin)                          // These two are read from the state as they're sent.
  | queries(Admin, team: Name)

pub fn send_reply(edit connection: listener.Connection, caller: Caller, reply: Reply) {
  // A text is sent once and as it is, unless it had to be saved first and wasn't.
  claim before listener.Connection.send(_, sent) {
    match reply {
      :text(text) => sent == text + "\n"
      :once_saved(text, _) => (last saving.wait_for_disk returned true and sent == text + "\n")
        or (last saving.wait_for_disk returned false and sent == wording.not_saved + "\n")
      :listing(_) | :queries(_, _) => true
    }
  }

  claim if succeeds and reply is :text(_) | :once_saved(_, _) {
    listener.Connection.send.calls.size == 1
  }

  claim before list_replies.send_queries(_, _, listed) {
    reply is :queries(_, team) and listed == team
  }

  claim if succeeds and reply is :queries(_, _) {
    list_replies.send_queries.calls.size == 1
      and any list_replies.send_part(_, _, text) returned _ {
        listener.Connection.send.calls.size == list_replies.piece_count(text)
      }
  }

  match reply {
    :text(text) => connection.send("{text}\n")
    :once_saved(text, baseline) => {
      line = if saving.wait_for_disk() {
        text
      } else {
        wording.report_not_saved(caller.name(), baseline)
      }

      connection.send("{line}\n")
    }
    :listing(admin) => list_replies.send_listing(edit connection, admin)
    :queries(admin, team) => list_replies.send_queries(edit connection, admin, team)
  }

  connection.flush()  // The next line may have to wait for the disk.
}
