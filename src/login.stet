// The first line of a connection, and how many connections each account may have.
import server/listener
import server/slots
import ./access { Accounts, Caller }
import ./pacing
import ./protocol { BadLine }
import ./refusal { Refusal }
import ./wording

// A client gets one try, since one that doesn't log in may be speaking some other protocol.
pub fn log_in(edit connection: listener.Connection, accounts: Accounts) -> Caller? {
  claim before Accounts.log_in(_, _, role, token) {
    last protocol.parse_login returned login and login.role == role and login.token == token
  }

  claim if succeeds and result is some(caller) { last Accounts.log_in returned caller }

  connection.mark_idle()
  line = connection.read_line(protocol.max_login_size)
  {
    login = protocol.parse_login(line)
    accounts.log_in(connection.socket, login.role, login.token)
  } catch e {
    is_logged = pacing.may_log_failed_login()
    reply = match e {
      BadLine(reason) => wording.report_bad_line("(not logged in)", reason, is_logged)
      Refusal(reason) => wording.report_refusal("(not logged in)", reason, is_logged)
    }

    connection.send("{reply}\n")
    none
  }
}

// How many connections each account may have at once, when the listener has `room` for that many.
pub fn login_limit(room: Int, account_count: Size) -> slots.Limit {
  // If there's room for one each, then no accounts together can take the part that's another's.
  claim result.max_per_key >= 1
  claim if account_count <= room { account_count * result.max_per_key <= room }

  slots.Limit { name: "logins", max_per_key: max(room / max(account_count, 1), 1) }
}

// For a caller who already has that many.
pub fn refuse_extra(edit connection: listener.Connection, caller: Caller) {
  is_logged = pacing.may_log_failed_login()
  reply = wording.report_refusal("{caller.name()}", :too_many_logins, is_logged)
  connection.send("{reply}\n")
}
