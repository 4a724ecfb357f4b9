// What the server saves, and the rules that it follows. Rows are held in memory, and each change is
// synced to a log on disk before the reply is sent.
import time { Date }
import server/members
import server/saved_state
import server/store
import ./calendar { open_evening }
import ./register { Register }
import ./roles { Role }

// A form shows the message that follows each `where`.
pub type UserName = Text
  where not it.is_blank() and it.char_count() <= 100, "Enter a name of up to 100 characters."

pub type State {
  // By user id. Show these to others, and not email addresses.
  pub names: store.Table<Text, UserName> = store.Table(),

  // The register as it was left on each evening that it changed, so that an earlier evening is
  // always shown with the herds and the map that it had.
  pub registers: store.Table<Date, Register> = store.Table(),
}

pub State is store.Tables

pub const database = saved_state.Database<State>.new()

// Users sign in with an email address that they've shown is theirs. Their session is in a cookie.
pub const store_options: saved_state.Options = saved_state.Options {
  members: members.Options {
    token_transport: :cookie,
    names: :confirmed_emails,
    // So that an admin who leaves can be removed by another. Any admin can then demote or disable
    // the rest.
    top_role: Role.admin.rank(),
  },
}

pub State is saved_state.Stored {
  keeps_members = true
  keeps_jobs = true
  staff_role = Role.coordinator.rank()  // The lowest rank for an export that takes `Staff`.

  // This runs after every change, whichever mutation, job or sign-up made it. If a rule is broken,
  // nothing is saved. state.tests breaks each of them on purpose.
  fn rules(before: State, after: State, edit tx: saved_state.Tx) {
    State { names, registers } = after
    is_coordinator = tx.role >= Role.coordinator.rank()
    tonight = open_evening(tx.now)

    only_own_name = names.all_changes(before.names, (member_id, _, _) => member_id == tx.user_id)
    tx.guard_rule("only a coordinator sets someone else's name", only_own_name or is_coordinator)

    register_is_kept =
      registers.all_changes(before.registers, (day, _, _) => { is_coordinator and day == tonight })

    tx.guard_rule("only a coordinator changes the register, from tonight on", register_is_kept)
  }

  fn invariants(before: State, after: State, edit checks: saved_state.Checks) {
    is_sound = after.registers.all_changes(before.registers, (_, _, register) => {
      register?.is_sound() != false
    })

    checks.guard_rule("a person keeps one herd, and every pasture that's named exists", is_sound)
  }
}

pub fn State.register_on(self, day: Date) -> Register {
  @registers.all().through(day).reversed().limit(1).values().first() else Register {}
}
