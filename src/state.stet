// What the server saves, and the rules that it follows. Rows are held in memory, and each change is
// synced to a log on disk before the reply is sent.
import time { Date }
import tzdata
import server/members
import server/saved_state
import server/store
import ./roles { Role }

// A form shows the message that follows each `where`.
pub type UserName = Text
  where not it.is_blank() and it.char_count() <= 100, "Enter a name of up to 100 characters."

pub type HouseName = Text
  where not it.is_blank() and it.char_count() <= 40, "Enter a name of up to 40 characters."

pub data House { name: HouseName = "Our house", time_zone: Text = "UTC" }

// The date on the house's calendar, which is the same for everyone, wherever they are.
pub fn House.date_at(self, now: Moment) -> Date {
  zone = tzdata.load(@time_zone) else panic("only a known time zone is saved")
  zone.to_local(now).date
}

pub type State {
  pub house: House = House {},

  // By user id. Show these to others, and not email addresses.
  pub names: store.Table<Text, UserName> = store.Table(),

  // The day on which each current resident moved in, by user id.
  pub residents: store.Table<Text, Date> = store.Table(),

  // The day on which each former resident moved out, by user id.
  pub departures: store.Table<Text, Date> = store.Table(),
}

pub State is store.Tables

pub fn State.move_in(edit self, id: Str, now: Moment) {
  if @residents.has(id) { return }
  @residents.insert(id, @house.date_at(now))
  @departures.remove(id)
}

pub fn State.move_out(edit self, id: Str, now: Moment) {
  if not @residents.has(id) { return }
  @residents.remove(id)
  @departures.put(id, @house.date_at(now))
}

pub const database = saved_state.Database<State>.new()

// Users sign in with an email address that they've shown is theirs. Their session is in a cookie.
pub const store_options: saved_state.Options = saved_state.Options {
  members: members.Options {
    token_transport: :cookie,
    names: :confirmed_emails,
    // So that an admin who leaves can be removed by another. Any admin can then demote or disable
    // the rest, so say that in your README.
    top_role: Role.admin.rank(),
  },
}

pub State is saved_state.Stored {
  keeps_members = true
  keeps_jobs = true
  staff_role = Role.steward.rank()  // The lowest rank for an export that takes `Staff`.

  // This runs after every change, whichever mutation, job or sign-up made it. If a rule is broken,
  // nothing is saved.
  fn rules(before: State, after: State, edit tx: saved_state.Tx) {
    State { house, names, residents, departures } = after
    is_steward = tx.role >= Role.steward.rank()

    tx.guard_rule(
      "only a steward changes the house's settings",
      is_steward or house == before.house,
    )

    only_own_name = names.all_changes(before.names, (member_id, _, _) => member_id == tx.user_id)
    tx.guard_rule("only a steward can set someone else's name", only_own_name or is_steward)

    nobody_moved = residents.all_changes(before.residents, (_, _, _) => false)
      and departures.all_changes(before.departures, (_, _, _) => false)
    kept_residents =
      tx.keeps_rule("only a steward changes who lives here", is_steward or nobody_moved)
    proved require kept_residents
  }
}
