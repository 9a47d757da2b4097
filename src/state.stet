// What the server saves, and the rules that it follows. Rows are held in memory, and each change is
// synced to a log on disk before the reply is sent.
import time { Date }
import tzdata
import server/members
import server/private_rows { Private, Reader }
import server/saved_state
import server/store
import ./account
import ./roles { Role }
import ./rule { Rule }
import ./rule_change { RuleChange }

// A form shows the message that follows each `where`.
pub type UserName = Text
  where not it.is_blank() and it.char_count() <= 100, "Enter a name of up to 100 characters."

pub type HouseName = Text
  where not it.is_blank() and it.char_count() <= 40, "Enter a name of up to 40 characters."

pub data House { name: HouseName = "Our house", time_zone: Text = "UTC" }

// The date on the house's calendar, which is the same for everyone, wherever they are.
pub fn House.date_at(self, now: Moment) -> Date {
  zone = tzdata.load(@time_zone) else panic("only a known time zone is saved")
  zone.to_local(now).date
}

// How far the house's clocks are ahead of UTC.
pub fn House.offset_at(self, now: Moment) -> Duration {
  zone = tzdata.load(@time_zone) else panic("only a known time zone is saved")
  1s * zone.offset_at(now).seconds
}

pub type CommentText = Text
  where not it.is_blank() and it.char_count() <= 1_000, "Write a comment of up to 1,000 characters."

pub data Comment { author_id: Text, written: Moment, text: CommentText }

pub type Direction = moved_in | moved_out

// It has the names as they were that day, or anyone could alter it by changing theirs.
pub data Move { name: Text, direction: Direction, day: Date, steward_id: Text, steward_name: Text }

// The house owns all of the private rows, and `access.viewer` decides who may read for it.
pub const row_owner = "house"

pub type State {
  pub house: House = House {},

  // By user id. Show these to others, and not email addresses.
  pub names: store.Table<Text, UserName> = store.Table(),

  // The day on which each current resident moved in, by user id.
  pub residents: store.Table<Text, Date> = store.Table(),

  // The day on which each former resident moved out, by user id.
  pub departures: store.Table<Text, Date> = store.Table(),

  // Every change to who lives here, by the id of the person who moved and the move's number. The
  // whole house's moves are numbered from 1, in the order that they were recorded.
  pub moves: store.Table<(Text, Int), Private<Move>> = store.Table(),

  // Every rule that has been proposed, with its ballots, by id.
  pub book: store.Table<Text, Private<Rule>> = store.Table(),

  // By the rule's id and the comment's.
  pub comments: store.Table<(Text, Text), Private<Comment>> = store.Table(),
}

pub State is store.Tables

pub fn State.resident_ids(self) -> List<Text> {
  // The rules and the mutations both call this, so only these claims would notice a mistake in it.
  claim every id: Text { result.has(id) == @residents.has(id) }

  // Nobody is listed twice, which would count their ballot twice.
  claim every i, id in result {
    every j in 0..i { result[j] != id }
  }

  @residents.all().keys()
}

pub fn State.move_in(edit self, id: Str, tx: saved_state.Tx) {
  if @residents.has(id) { return }
  @residents.insert(id, @house.date_at(tx.now))
  @departures.remove(id)
  @list_move(id, :moved_in, tx)
}

pub fn State.move_out(edit self, id: Str, tx: saved_state.Tx) {
  if not @residents.has(id) { return }
  @residents.remove(id)
  @departures.put(id, @house.date_at(tx.now))
  @list_move(id, :moved_out, tx)
}

fn State.list_move(edit self, id: Str, direction: Direction, tx: saved_state.Tx) {
  move = Move {
    name: account.name_of(self, id),
    direction,
    day: @house.date_at(tx.now),
    steward_id: tx.user_id,
    steward_name: account.name_of(self, tx.user_id),
  }

  @moves.insert((id, @moves.size() + 1), Private(row_owner, move))
}

pub fn State.add_rule(edit self, id: Str, take saved: Rule) {
  claim identical(@saved_rule(id), some(old saved)) and @book.differs_only_at(old @book, id)

  @book.insert(id, Private(row_owner, saved))
}

pub fn State.put_rule(edit self, id: Str, take saved: Rule) {
  claim identical(@saved_rule(id), some(old saved)) and @book.differs_only_at(old @book, id)

  @book.put(id, Private(row_owner, saved))
}

pub const database = saved_state.Database<State>.new()

// Users sign in with an email address that they've shown is theirs. Their session is in a cookie.
pub const store_options: saved_state.Options = saved_state.Options {
  members: members.Options {
    token_transport: :cookie,
    names: :confirmed_emails,
    // So that an admin who leaves can be removed by another.
    top_role: Role.admin.rank(),
  },
}

pub State is saved_state.Stored {
  keeps_members = true
  keeps_jobs = true
  staff_role = Role.steward.rank()  // The lowest rank for an export that takes `Staff`.

  // This runs after every change, whichever mutation, job or sign-up made it. If a rule is broken,
  // nothing is saved.
  fn rules(before: State, after: State, edit tx: saved_state.Tx) {
    State { house, names, residents, departures, moves, book, comments } = after
    is_steward = tx.role >= Role.steward.rank()

    // This is only guarded, since the prover doesn't know that a change starts with no new roles.
    tx.guard_rule(
      "only an admin gives a role",
      tx.role >= Role.admin.rank() or tx.members.new_roles().is_empty(),
    )

    kept_settings = tx.keeps_rule(
      "only a steward changes the house's settings",
      is_steward or house == before.house,
    )
    proved require kept_settings

    // Otherwise a rule could be in force before its term, or again after it had lapsed.
    kept_date = tx.keeps_rule(
      "the house's date doesn't go back once a rule has been proposed",
      house == before.house
        or before.book.size() == 0
        or house.date_at(tx.now) >= before.house.date_at(tx.now),
    )
    proved require kept_date

    only_own_name = names.all_changes(before.names, (member_id, _, _) => member_id == tx.user_id)
    kept_names =
      tx.keeps_rule("only a steward can set someone else's name", only_own_name or is_steward)
    proved require kept_names

    // Votes and comments hold only ids, so they couldn't be read without these.
    all_still_named = names.all_changes(before.names, (_, _, new_name) => new_name is not none)
    kept_named = tx.keeps_rule("nobody's name is removed", all_still_named)
    proved require kept_named

    nobody_moved = residents.all_changes(before.residents, (_, _, _) => false)
      and departures.all_changes(before.departures, (_, _, _) => false)
    kept_residents =
      tx.keeps_rule("only a steward changes who lives here", is_steward or nobody_moved)
    proved require kept_residents

    are_moves_fixed = moves.all_old_rows(before.moves, _ => false)
    kept_moves = tx.keeps_rule("a listed move is never altered or removed", are_moves_fixed)
    proved require kept_moves

    none_missing = residents.all_changes(before.residents, (id, _, _) => {
      is_listed_once_if_moved(before, after, id)
    })

    none_extra = moves.all_changes(before.moves, (key, _, _) => {
      is_listed_once_if_moved(before, after, key.0)
    })

    kept_listing =
      tx.keeps_rule("each move is listed once, and nothing else is", none_missing and none_extra)
    proved require kept_listing

    reader = private_rows.read_as(row_owner)
    are_entries_true = moves.all_changes(before.moves, (key, _, new_row) => {
      (id, number) = key
      move = contents(new_row, reader) else return false
      before.moves.size() < number <= moves.size()
        and move.name == account.name_of(after, id)
        and (move.direction is :moved_in) == residents.has(id)
        and move.day == house.date_at(tx.now)
        and move.steward_id == tx.user_id
        and move.steward_name == account.name_of(after, tx.user_id)
    })

    kept_entries = tx.keeps_rule(
      "a move is listed last, with its name, direction, day and steward",
      are_entries_true,
    )
    proved require kept_entries

    only_own_comments = comments.all_changes(before.comments, (_, old_row, new_row) => {
      if is_steward and new_row is none { return true }
      (old_row is none or contents(old_row, reader)?.author_id == tx.user_id)
        and (new_row is none or contents(new_row, reader)?.author_id == tx.user_id)
    })

    kept_comments = tx.keeps_rule(
      "only its author adds a comment, and only they or a steward remove it",
      only_own_comments,
    )
    proved require kept_comments

    are_residents_words_kept = comments.all_old_rows(before.comments, old_row => {
      author_id = contents(old_row, reader)?.author_id else return false
      author_id == tx.user_id or not (before.residents.has(author_id) or residents.has(author_id))
    })

    kept_words = tx.keeps_rule(
      "while someone lives here, nobody else removes their comment",
      are_residents_words_kept,
    )
    proved require kept_words

    only_residents_comment = comments.all_changes(
      before.comments,
      (_, _, new_row) => new_row is none or before.residents.has(tx.user_id),
    )
    kept_commenters = tx.keeps_rule("only a resident comments", only_residents_comment)
    proved require kept_commenters

    var breach = rule_change.record_is_fixed
    are_edits_allowed = book.all_changes(before.book, (_, old_row, new_row) => {
      breach = breach_by_edit(before, tx, reader, old_row, new_row) else return true
      false
    })

    kept_are_edits_allowed = tx.keeps_rule(breach, are_edits_allowed)
    proved require kept_are_edits_allowed

    is_whole = book.all_changes(before.book, (id, _, _) => {
      brings_its_replacement(before, after, reader, id)
        and retires_its_original(before, after, reader, id)
    })

    kept_whole = tx.keeps_rule("an amendment takes effect whole or not at all", is_whole)
    proved require kept_whole
  }
}

fn is_listed_once_if_moved(before: State, after: State, id: Str) -> Bool {
  has_moved = after.residents.has(id) != before.residents.has(id)
  after.moves.count_under(id) == before.moves.count_under(id) + Int(has_moved)
}

// If this change replaces a rule, it also adds just the rule that the amendment makes.
fn brings_its_replacement(before: State, after: State, reader: Reader, id: Str) -> Bool {
  original = contents(after.book.get(id), reader) else return false
  new_id = original.term?.retirement?.replacement_id else return true
  if contents(before.book.get(id), reader)?.is_retired() == true { return true }
  expected = original.closed_motions.last()?.replacement(id) else return false
  not before.book.has(new_id) and contents(after.book.get(new_id), reader) == expected
}

// If this change adds a new version of a rule, it also retires the old one in its favor.
fn retires_its_original(before: State, after: State, reader: Reader, id: Str) -> Bool {
  if before.book.has(id) { return true }
  original_id = contents(after.book.get(id), reader)?.replaces_id else return true
  contents(before.book.get(original_id), reader)?.is_retired() == false
    and contents(after.book.get(original_id), reader)?.term?.retirement?.replacement_id == id
}

// Which of the store's rules it breaks, if any, to add, edit or remove this row of the book. It
// leaves a rule that an amendment has just made to the two functions above.
fn breach_by_edit(
  before: State,
  tx: saved_state.Tx,
  reader: Reader,
  old_row: Private<Rule>?,
  new_row: Private<Rule>?,
) -> Literal? {
  new_rule = contents(new_row, reader) else return rule_change.record_is_fixed
  if old_row is none and new_rule.replaces_id is not none { return none }
  RuleChange {
    before: contents(old_row, reader) else Rule {
      ..new_rule,
      term: none,
      open_vote: none,
      closed_votes: [],
      open_motion: none,
      closed_motions: [],
    },
    after: new_rule,
    user_id: tx.user_id,
    is_steward: tx.role >= Role.steward.rank(),
    residents: before.resident_ids(),
    today: before.house.date_at(tx.now),
  }.first_breach()
}

pub fn contents<T: Copy + Owned>(row: Private<T>?, reader: Reader) -> T? { (try row).read(reader) }

// How a claim reads a rule. Code has to ask an `access.Viewer`.
pub spec fn State.saved_rule(self, id: Text) -> Rule? {
  contents(@book.row(id), private_rows.read_as(row_owner))
}

// `State.rules` refuses to save a rule under any other owner.
pub spec fn State.has_only_house_rules(self) -> Bool {
  every id: Text { @book.row(id) is none or @saved_rule(id) is not none }
}

pub spec fn State.saved_move(self, key: (Text, Int)) -> Move? {
  contents(@moves.row(key), private_rows.read_as(row_owner))
}

// `State.rules` refuses to save a move under any other owner.
pub spec fn State.has_only_house_moves(self) -> Bool {
  every key: (Text, Int) { @moves.row(key) is none or @saved_move(key) is not none }
}

pub spec fn State.saved_comment(self, key: (Text, Text)) -> Comment? {
  contents(@comments.row(key), private_rows.read_as(row_owner))
}
