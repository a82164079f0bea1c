// An administrator's changes to the baselines.
import clock { Rerunnable }
import ./access { Admin }
import ./baseline { Baseline }
import ./desk { Shared }
import ./histogram { Count, Name }
import ./journal { Edit }
import ./refusal { Refusal }
import ./replies { Reply }
import ./room
import ./saving { NotMade }
import ./state { State }
import ./wording { Done }

// The journal refused a command about this baseline.
pub data NotSaved { baseline: Name }

pub fn load(admin: Admin, name: Name, baseline: Baseline) -> Reply {
  claim before State.load(_, _, loaded, given) { loaded == name and identical(given, baseline) }
  claim if succeeds { State.load returned _ and result is :once_saved("ok", _) }
  claim saving.change.calls.size <= 1
  claim if Shared.commit failed _ { fails NotSaved(_) }

  if not room.can_load() { fail Refusal.full }
  apply(admin, name, :loaded, (state, edits) => {
    // What's committed is what `load` made of the state, and nothing else.
    claim before State.load(given, _, _, _) { identical(given, old state) }
    claim if succeeds {
      any State.load(after, _, _, _) returned _ { identical(state, after) }
    }

    claim if succeeds {
      identical(edits, old edits + [Edit.baseline(name, baseline)])
    }

    state.load(admin, name, baseline)
    edits.push(:baseline(name, baseline))
  })
}

pub fn set_minimum(admin: Admin, name: Name, minimum: Count) -> Reply {
  claim before State.set_minimum(_, _, changed, given) { changed == name and given == minimum }
  claim if succeeds {
    State.set_minimum returned _ and result is :once_saved("ok", _)
  }

  claim saving.change.calls.size <= 1
  claim if Shared.commit failed _ { fails NotSaved(_) }

  if not room.can_edit_row() { fail Refusal.full_for_minimum }
  apply(admin, name, :minimum_set, (state, edits) => {
    // What's committed is what `set_minimum` made of the state, and nothing else.
    claim before State.set_minimum(given, _, _, _) { identical(given, old state) }
    claim if succeeds {
      any State.set_minimum(after, _, _, _) returned _ { identical(state, after) }
    }

    claim if succeeds { identical(edits, old edits + [Edit.minimum(name, minimum)]) }

    state.set_minimum(admin, name, minimum)
    edits.push(:minimum(name, minimum))
  })
}

pub fn rename(admin: Admin, old_name: Name, new_name: Name) -> Reply {
  claim before State.rename(_, _, from, to, given_room) {
    (from, to) == (old_name, new_name) and last room.can_rename returned given_room
  }

  claim if succeeds {
    result is :once_saved(text, _)
      and ((State.rename returned _ and text == "ok")
        or (State.rename failed _ and wording.report_refusal returned text))
  }

  claim saving.change.calls.size <= 1
  claim if Shared.commit failed _ { fails NotSaved(_) }

  bytes = saving.read_without_waiting(state => state.bytes_to_rename(old_name, new_name))
  has_room = room.can_rename(bytes)
  apply(admin, old_name, :renamed(new_name), (state, edits) => {
    // What's committed is what `rename` made of the state, and nothing else.
    claim before State.rename(given, _, _, _, _) { identical(given, old state) }
    claim if succeeds {
      any State.rename(after, _, _, _, _) returned moved {
        identical(state, after)
          and identical(edits, old edits + [Edit.renaming(old_name, new_name, moved)])
      }
    }

    teams = state.rename(admin, old_name, new_name, has_room)
    edits.push(:renaming(old_name, new_name, teams))
  }) catch Refusal(reason) {
    refuse_once_saved(admin, old_name, reason)
  }
}

pub fn remove(admin: Admin, name: Name) -> Reply {
  claim before State.remove(_, _, removed) { removed == name }
  claim if succeeds {
    result is :once_saved(text, _)
      and ((State.remove returned _ and text == "ok")
        or (State.remove failed _ and wording.report_refusal returned text))
  }

  claim saving.change.calls.size <= 1
  claim if Shared.commit failed _ { fails NotSaved(_) }

  apply(admin, name, :removed, (state, edits) => {
    // What's committed is what `remove` made of the state, and nothing else.
    claim before State.remove(given, _, _) { identical(given, old state) }
    claim if succeeds {
      any State.remove(after, _, _) returned _ { identical(state, after) }
    }

    claim if succeeds { identical(edits, old edits + [Edit.removal(name)]) }

    state.remove(admin, name)
    edits.push(:removal(name))
  }) catch Refusal(reason) {
    refuse_once_saved(admin, name, reason)
  }
}

// Makes and saves a change to the named baseline, logs it, and returns the reply. It fails with
// any refusal of `change`'s, or with NotSaved.
fn apply(
  admin: Admin,
  name: Name,
  done: Done,
  change: pure fn(edit State, edit List<Edit>) fails Refusal allowing Rerunnable,
) -> Reply {
  claim if succeeds { saving.change returned _ }

  saving.change(change) catch NotMade(_) { fail NotSaved { baseline: name } }
  wording.log_change(admin, name, done)
  :once_saved("ok", name)
}

// A name may be missing or taken only through an earlier change that a crash could still undo.
fn refuse_once_saved(admin: Admin, name: Name, reason: Refusal) -> Reply {
  :once_saved(wording.report_refusal("{admin.name}", reason), name)
}
