// What the server saves, and the rules that it follows. Rows are held in memory, and each change is
// synced to a log on disk before the reply is sent.
import time { Date }
import server/members
import server/private_rows { Private }
import server/saved_state
import server/store
import ../share/fleece { Differences, Tally }
import ./calendar { open_evening }
import ./register { Register }
import ./roles { Role }

// A form shows the message that follows each `where`.
pub type UserName = Text
  where not it.is_blank() and it.char_count() <= 100, "Enter a name of up to 100 characters."

pub type Note = Text where it.char_count() <= 200, "Keep the note to 200 characters."

// A herd's count for one evening. It keeps its own differences, so it doesn't change with the
// register, and so the neighbors can be told of them without learning the herd's size.
pub data Count {
  pasture_id: Text,
  counted: Private<Tally>,  // Its owner is the herd's id.
  differences: Differences,
  note: Note,
  sender_id: Text,
  sent_at: Moment,
}

pub data CountIndexes { herd: store.Index<Text> }

pub CountIndexes is store.Indexes<(Date, Text), Count> {
  fn add_keys(edit self, key: (Date, Text), _count: Count) { @herd.add(key.1) }
}

pub type State {
  // By user id. Show these to others, and not email addresses.
  pub names: store.Table<Text, UserName> = store.Table(),

  // The register as it was left on each evening that it changed, so that an earlier evening is
  // always shown with the herds and the map that it had.
  pub registers: store.Table<Date, Register> = store.Table(),

  // By evening and herd. A herd that has no row here is silent.
  pub counts: store.Table<(Date, Text), Count, store.InMemory, CountIndexes> = store.Table(),
}

pub State is store.Tables

pub const database = saved_state.Database<State>.new()

// Users sign in with an email address that they've shown is theirs. Their session is in a cookie.
pub const store_options: saved_state.Options = saved_state.Options {
  members: members.Options {
    token_transport: :cookie,
    names: :confirmed_emails,
    // So that an admin who leaves can be removed by another. Any admin can then demote or disable
    // the rest.
    top_role: Role.admin.rank(),
  },
}

pub State is saved_state.Stored {
  keeps_members = true
  keeps_jobs = true
  staff_role = Role.coordinator.rank()  // The lowest rank for an export that takes `Staff`.

  // This runs after every change, whichever mutation, job or sign-up made it. If a rule is broken,
  // nothing is saved. state.tests breaks each of them on purpose.
  fn rules(before: State, after: State, edit tx: saved_state.Tx) {
    State { names, registers, counts } = after
    is_coordinator = tx.role >= Role.coordinator.rank()
    tonight = open_evening(tx.now)

    only_own_name = names.all_changes(before.names, (member_id, _, _) => member_id == tx.user_id)
    tx.guard_rule("only a coordinator sets someone else's name", only_own_name or is_coordinator)

    register_is_kept =
      registers.all_changes(before.registers, (day, _, _) => { is_coordinator and day == tonight })

    tx.guard_rule("only a coordinator changes the register, from tonight on", register_is_kept)

    register = before.register_on(tonight)
    counts_are_own = counts.all_changes(before.counts, ((_, herd_id), _, _) => {
      is_coordinator or register.is_herder(tx.user_id, herd_id)
    })

    tx.guard_rule("only its herder or a coordinator changes a herd's count", counts_are_own)

    counts_are_signed =
      counts.all_new_values(before.counts, count => count.sender_id, id => id == tx.user_id)
    tx.guard_rule("nobody sends a count in someone else's name", counts_are_signed)

    counts_are_tonights = counts.all_changes(before.counts, ((day, _), _, _) => day == tonight)
    tx.guard_rule("only the open evening's counts change", counts_are_tonights)
  }

  fn invariants(before: State, after: State, edit checks: saved_state.Checks) {
    is_sound = after.registers.all_changes(before.registers, (_, _, register) => {
      register?.is_sound() != false
    })

    checks.guard_rule("a person keeps one herd, and every pasture that's named exists", is_sound)
  }
}

pub fn State.register_on(self, day: Date) -> Register {
  @registers.all().through(day).reversed().limit(1).values().first() else Register {}
}

// Where the herd was last counted before that evening, or its home if that's no longer on the map.
pub fn State.likely_pasture(self, register: Register, herd_id: Str, day: Date) -> Text {
  earlier = @counts.all_with_key(it => it.herd, herd_id).before(day)
  last = earlier.reversed().limit(1).values().first()?.pasture_id
  if last is some(id) and register.pastures.has(id) { id } else { register.herd(herd_id).home_id }
}
