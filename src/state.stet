// What the server saves. Rows are held in memory, and each change is synced to a log on disk before
// the reply is sent.
import time { Date }
import tzdata
import server/members
import server/private_rows { Private, Reader }
import server/saved_state
import server/store
import ./account
import ./roles { Role }
import ./rule { Rule }
import ./store_rules

// A form shows the message that follows each `where`.
pub type UserName = Text
  where not it.is_blank() and it.char_count() <= 100, "Enter a name of up to 100 characters."

pub type HouseName = Text
  where not it.is_blank() and it.char_count() <= 40, "Enter a name of up to 40 characters."

pub data House { name: HouseName = "Our house", time_zone: Text = "UTC" }

// The date on the house's calendar, which is the same for everyone, wherever they are.
pub fn House.date_at(self, now: Moment) -> Date {
  zone = tzdata.load(@time_zone) else panic("only a known time zone is saved")
  zone.to_local(now).date
}

// How far the house's clocks are ahead of UTC.
pub fn House.offset_at(self, now: Moment) -> Duration {
  zone = tzdata.load(@time_zone) else panic("only a known time zone is saved")
  1s * zone.offset_at(now).seconds
}

pub type CommentText = Text
  where not it.is_blank() and it.char_count() <= 1_000, "Write a comment of up to 1,000 characters."

pub data Comment { author_id: Text, written: Moment, text: CommentText }

pub type Direction = moved_in | moved_out

// It has the names as they were that day, or anyone could alter it by changing theirs.
pub data Move { name: Text, direction: Direction, day: Date, steward_id: Text, steward_name: Text }

// The house owns all of the private rows, and `access.viewer` decides who may read for it.
pub const row_owner = "house"

pub type State {
  pub house: House = House {},

  // By user id. Show these to others, and not email addresses.
  pub names: store.Table<Text, UserName> = store.Table(),

  // The day on which each current resident moved in, by user id.
  pub residents: store.Table<Text, Date> = store.Table(),

  // The day on which each former resident moved out, by user id.
  pub departures: store.Table<Text, Date> = store.Table(),

  // Every change to who lives here, by the id of the person who moved and the move's number. The
  // whole house's moves are numbered from 1, in the order that they were recorded.
  pub moves: store.Table<(Text, Int), Private<Move>> = store.Table(),

  // Every rule that has been proposed, with its ballots, by id.
  pub book: store.Table<Text, Private<Rule>> = store.Table(),

  // By the rule's id and the comment's.
  pub comments: store.Table<(Text, Text), Private<Comment>> = store.Table(),
}

pub State is store.Tables

pub fn State.resident_ids(self) -> List<Text> {
  // The rules and the mutations both call this, so only these claims would notice a mistake in it.
  claim every id: Text { result.has(id) == @residents.has(id) }

  // Nobody is listed twice, which would count their ballot twice.
  claim every i, id in result {
    every j in 0..i { result[j] != id }
  }

  @residents.all().keys()
}

pub fn State.move_in(edit self, id: Str, tx: saved_state.Tx) {
  if @residents.has(id) { return }
  @residents.insert(id, @house.date_at(tx.now))
  @departures.remove(id)
  @list_move(id, :moved_in, tx)
}

pub fn State.move_out(edit self, id: Str, tx: saved_state.Tx) {
  if not @residents.has(id) { return }
  @residents.remove(id)
  @departures.put(id, @house.date_at(tx.now))
  @list_move(id, :moved_out, tx)
}

fn State.list_move(edit self, id: Str, direction: Direction, tx: saved_state.Tx) {
  move = Move {
    name: account.name_of(self, id),
    direction,
    day: @house.date_at(tx.now),
    steward_id: tx.user_id,
    steward_name: account.name_of(self, tx.user_id),
  }

  @moves.insert((id, @moves.size() + 1), Private(row_owner, move))
}

pub fn State.add_rule(edit self, id: Str, take saved: Rule) {
  claim identical(@saved_rule(id), some(old saved)) and @book.differs_only_at(old @book, id)

  @book.insert(id, Private(row_owner, saved))
}

pub fn State.put_rule(edit self, id: Str, take saved: Rule) {
  claim identical(@saved_rule(id), some(old saved)) and @book.differs_only_at(old @book, id)

  @book.put(id, Private(row_owner, saved))
}

pub const database = saved_state.Database<State>.new()

// Users sign in with an email address that they've shown is theirs. Their session is in a cookie.
pub const store_options: saved_state.Options = saved_state.Options {
  members: members.Options {
    token_transport: :cookie,
    names: :confirmed_emails,
    // So that an admin who leaves can be removed by another.
    top_role: Role.admin.rank(),
  },
}

pub State is saved_state.Stored {
  keeps_members = true
  keeps_jobs = true
  staff_role = Role.steward.rank()  // The lowest rank for an export that takes `Staff`.

  // This runs after every change, whichever mutation, job or sign-up made it. If a rule is broken,
  // nothing is saved.
  fn rules(before: State, after: State, edit tx: saved_state.Tx) {
    // A new table won't compile until it's listed here, so that it isn't left without rules.
    State { house: _, names: _, residents: _, departures: _, moves: _, book: _, comments: _ } =
      after
    reader = private_rows.read_as(row_owner)
    store_rules.check_roles(edit tx)
    store_rules.check_names(before, after, edit tx)
    store_rules.check_settings(before, after, edit tx)
    store_rules.check_moves(before, after, edit tx, reader)
    store_rules.check_comments(before, after, edit tx, reader)
    store_rules.check_book(before, after, edit tx, reader)

    // This has the helpers' `proved require` lines proved of each change that's made. Without one
    // here, they would have to hold for any two states at all.
    proved require true
  }
}

pub fn contents<T: Copy + Owned>(row: Private<T>?, reader: Reader) -> T? { (try row).read(reader) }

// How a claim reads a rule. Code has to ask an `access.Viewer`.
pub spec fn State.saved_rule(self, id: Text) -> Rule? {
  contents(@book.row(id), private_rows.read_as(row_owner))
}

// `State.rules` refuses to save a rule under any other owner.
pub spec fn State.has_only_house_rules(self) -> Bool {
  every id: Text { @book.row(id) is none or @saved_rule(id) is not none }
}

pub spec fn State.saved_move(self, key: (Text, Int)) -> Move? {
  contents(@moves.row(key), private_rows.read_as(row_owner))
}

// `State.rules` refuses to save a move under any other owner.
pub spec fn State.has_only_house_moves(self) -> Bool {
  every key: (Text, Int) { @moves.row(key) is none or @saved_move(key) is not none }
}

pub spec fn State.saved_comment(self, key: (Text, Text)) -> Comment? {
  contents(@comments.row(key), private_rows.read_as(row_owner))
}
