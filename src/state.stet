// What the server saves. Rows are held in memory, and each change is synced to a log on disk before
// the reply is sent. This file has the tables, and its parts have the lookups and the rules.
import uuid { Uuid }
import server/members
import server/saved_state
import server/store
import ../share/roles { Role }
import ../share/steps { Status, Step }
import ./load { Entry, Load }
import ./shift { Shift, ShiftIndexes }
import ./truck { Truck, TruckIndexes }

part state/lookups, state/load_order, state/rules, state/load_rules

// A form shows the message that follows each `where`.
pub type UserName = Text
  where not it.is_blank() and it.char_count() <= 100, "Enter a name of up to 100 characters."

// The whole crew may see all of these rows, so none is private.
pub type State {
  // By user id. Show these to others, and not email addresses.
  pub names: store.Table<Text, UserName> = store.Table(),
  pub trucks: store.Table<Text, Truck, store.InMemory, TruckIndexes> = store.Table(),
  // Ids come from `tx.new_id`, so rows are in the order that they were added.
  pub shifts: store.Table<Text, Shift, store.InMemory, ShiftIndexes> = store.Table(),
  pub loads: store.Table<Text, Load, store.InMemory, LoadIndexes> = store.Table(),
  // When each tap took effect, by its maker and the id that their device gave it.
  pub taps: store.Table<(Text, Uuid), Moment> = store.Table(),
}

pub State is store.Tables

pub data LoadIndexes {
  shift: store.Index<Text>,
  first_marked: store.Index<(Text, Int)>,   // by truck and place
  last_marked: store.Index<(Text, Int)>,    // by truck and last place
  trip_ended: store.Index<(Text, Moment)>,  // by truck, unless it began parked
  on_road: store.Index<Text>,               // by truck
  marked: store.Index<Moment>,              // if its last line could be called a wrong tap
  queried: store.Index<Moment>,
  ruled: store.Index<Moment>,
}

pub LoadIndexes is store.Indexes<Text, Load> {
  fn add_keys(edit self, _id: Text, load: Load) {
    @shift.add(load.shift_id)
    @first_marked.add((load.truck_id, place_of(load)))
    @last_marked.add((load.truck_id, last_place_of(load)))
    if load.trip_end() is some(end) and not load.began_parked {
      @trip_ended.add((load.truck_id, end.saved_at()))
    }

    // The key is unique, so the store refuses a second load on the road for one truck.
    if load.status() is :on_road { @on_road.add_unique(load.truck_id) }
    if load.latest.step is :loaded | :tipped(_) | :joined(_) { @marked.add(load.latest.saved_at()) }
    if load.status() is :queried { @queried.add(load.latest.saved_at()) }
    if load.latest.step is :settled(_, _) | :voided(_) { @ruled.add(load.latest.at) }
  }
}

pub const database = saved_state.Database<State>.new()

// Users sign in with an email address that they've shown is theirs. Their session is in a cookie.
pub const store_options: saved_state.Options = saved_state.Options {
  members: members.Options {
    token_transport: :cookie,
    names: :confirmed_emails,
    // So that a foreman who leaves can be removed by another.
    top_role: Role.foreman.rank(),
  },
}
