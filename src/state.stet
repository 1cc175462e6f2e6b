// What the server saves. Rows are held in memory, and each change is synced to a log on disk before
// the reply is sent.
import server/members
import server/saved_state
import server/store
import ../share/roles { Role }
import ./shift { Shift, ShiftIndexes }
import ./truck { Truck, TruckIndexes }

// A form shows the message that follows each `where`.
pub type UserName = Text
  where not it.is_blank() and it.char_count() <= 100, "Enter a name of up to 100 characters."

// The whole crew may see all of these rows, so none is private.
pub type State {
  // By user id. Show these to others, and not email addresses.
  pub names: store.Table<Text, UserName> = store.Table(),
  pub trucks: store.Table<Text, Truck, store.InMemory, TruckIndexes> = store.Table(),
  // Ids come from `tx.new_id`, so rows are in the order that they were added.
  pub shifts: store.Table<Text, Shift, store.InMemory, ShiftIndexes> = store.Table(),
}

pub State is store.Tables

pub fn State.running_shift(self) -> (Text, Shift)? { @shifts.find(it => it.is_running, 1) }

pub fn State.latest_shift(self) -> (Text, Shift)? {
  @shifts.all().reversed().limit(1).to_list().first()
}

pub const database = saved_state.Database<State>.new()

// Users sign in with an email address that they've shown is theirs. Their session is in a cookie.
pub const store_options: saved_state.Options = saved_state.Options {
  members: members.Options {
    token_transport: :cookie,
    names: :confirmed_emails,
    // So that a foreman who leaves can be removed by another.
    top_role: Role.foreman.rank(),
  },
}

pub State is saved_state.Stored {
  keeps_members = true
  keeps_jobs = true
  staff_role = Role.foreman.rank()  // The lowest rank for an export that takes `Staff`.

  // This runs after every change, whichever mutation made it. If a rule is broken, nothing is
  // saved. Each `proved require` has `stet prove` show that no mutation can break that rule.
  fn rules(before: State, after: State, edit tx: saved_state.Tx) {
    State { names, trucks, shifts } = after
    is_foreman = tx.role >= Role.foreman.rank()

    only_own_name = names.all_changes(before.names, (member_id, _, _) => member_id == tx.user_id)
    tx.guard_rule("only a foreman can set someone else's name", only_own_name or is_foreman)

    is_fleet_kept =
      trucks.all_changes(before.trucks, (_, _, truck) => is_foreman and truck is not none)
    kept_fleet = tx.keeps_rule("only a foreman changes a truck, and none is deleted", is_fleet_kept)
    proved require kept_fleet

    are_shifts_kept = shifts.all_changes(before.shifts, (_, old_shift, shift) => {
      is_foreman and shift is not none and old_shift?.ending is none
    })

    kept_shifts =
      tx.keeps_rule("only a foreman changes a shift, and only until it ends", are_shifts_kept)
    proved require kept_shifts
  }
}
