// The rules that every change to the store has to keep, by subject. `State.rules` checks them
// before anything is saved, and each `proved require` has it proved that no request can break one.
import server/private_rows { Private, Reader }
import server/saved_state { Tx }
import ./account
import ./roles { Role }
import ./rule { Rule }
import ./rule_change { RuleChange }
import ./state { State, contents }

fn is_steward(tx: Tx) -> Bool { tx.role >= Role.steward.rank() }

// ## Roles and names

pub fn check_roles(edit tx: Tx) {
  // This is only guarded, since the prover doesn't know that a change starts with no new roles.
  tx.guard_rule(
    "only an admin gives a role",
    tx.role >= Role.admin.rank() or tx.members.new_roles().is_empty(),
  )
}

pub fn check_names(before: State, after: State, edit tx: Tx) {
  only_own_name = after.names.all_changes(before.names, (id, _, _) => id == tx.user_id)
  kept_only_own_name =
    tx.keeps_rule("only a steward can set someone else's name", only_own_name or is_steward(tx))
  proved require kept_only_own_name

  // Votes and comments hold only ids, so they couldn't be read without these.
  all_still_named = after.names.all_changes(before.names, (_, _, new_name) => new_name is not none)
  kept_all_still_named = tx.keeps_rule("nobody's name is removed", all_still_named)
  proved require kept_all_still_named
}

// ## The house's settings

pub fn check_settings(before: State, after: State, edit tx: Tx) {
  same_settings = after.house == before.house
  kept_same_settings =
    tx.keeps_rule("only a steward changes the house's settings", is_steward(tx) or same_settings)
  proved require kept_same_settings

  // Otherwise a rule could be in force before its term, or again after it had lapsed.
  date_not_earlier = same_settings
    or before.book.size() == 0
    or after.house.date_at(tx.now) >= before.house.date_at(tx.now)
  kept_date_not_earlier = tx.keeps_rule(
    "the house's date doesn't go back once a rule has been proposed",
    date_not_earlier,
  )
  proved require kept_date_not_earlier
}

// ## Who lives here, and the list of moves

pub fn check_moves(before: State, after: State, edit tx: Tx, reader: Reader) {
  nobody_moved = after.residents.all_changes(before.residents, (_, _, _) => false)
    and after.departures.all_changes(before.departures, (_, _, _) => false)
  kept_nobody_moved =
    tx.keeps_rule("only a steward changes who lives here", is_steward(tx) or nobody_moved)
  proved require kept_nobody_moved

  moves_fixed = after.moves.all_old_rows(before.moves, _ => false)
  kept_moves_fixed = tx.keeps_rule("a listed move is never altered or removed", moves_fixed)
  proved require kept_moves_fixed

  none_missing = after.residents.all_changes(before.residents, (id, _, _) => {
    is_listed_once_if_moved(before, after, id)
  })

  none_extra = after.moves.all_changes(before.moves, (key, _, _) => {
    is_listed_once_if_moved(before, after, key.0)
  })

  kept_listed_once =
    tx.keeps_rule("each move is listed once, and nothing else is", none_missing and none_extra)
  proved require kept_listed_once

  entries_true = after.moves.all_changes(before.moves, (key, _, new_row) => {
    (id, number) = key
    move = contents(new_row, reader) else return false
    before.moves.size() < number <= after.moves.size()
      and move.name == account.name_of(after, id)
      and (move.direction is :moved_in) == after.residents.has(id)
      and move.day == after.house.date_at(tx.now)
      and move.steward_id == tx.user_id
      and move.steward_name == account.name_of(after, tx.user_id)
  })

  kept_entries_true =
    tx.keeps_rule("a move is listed last, with its name, direction, day and steward", entries_true)
  proved require kept_entries_true
}

fn is_listed_once_if_moved(before: State, after: State, id: Str) -> Bool {
  has_moved = after.residents.has(id) != before.residents.has(id)
  after.moves.count_under(id) == before.moves.count_under(id) + Int(has_moved)
}

// ## Comments

pub fn check_comments(before: State, after: State, edit tx: Tx, reader: Reader) {
  author_or_steward = after.comments.all_changes(before.comments, (_, old_row, new_row) => {
    if is_steward(tx) and new_row is none { return true }
    (old_row is none or contents(old_row, reader)?.author_id == tx.user_id)
      and (new_row is none or contents(new_row, reader)?.author_id == tx.user_id)
  })

  kept_author_or_steward = tx.keeps_rule(
    "only its author adds a comment, and only they or a steward remove it",
    author_or_steward,
  )
  proved require kept_author_or_steward

  residents_spared = after.comments.all_old_rows(before.comments, old_row => {
    author_id = contents(old_row, reader)?.author_id else return false
    author_id == tx.user_id
      or not (before.residents.has(author_id) or after.residents.has(author_id))
  })

  kept_residents_spared =
    tx.keeps_rule("while someone lives here, nobody else removes their comment", residents_spared)
  proved require kept_residents_spared

  only_residents = after.comments.all_changes(before.comments, (_, _, new_row) => {
    new_row is none or before.residents.has(tx.user_id)
  })

  kept_only_residents = tx.keeps_rule("only a resident comments", only_residents)
  proved require kept_only_residents
}

// ## The rule book

pub fn check_book(before: State, after: State, edit tx: Tx, reader: Reader) {
  // This is all of the rules in `RuleChange.first_breach`, under the name of the one that's broken.
  var breach = rule_change.record_is_fixed
  no_breach = after.book.all_changes(before.book, (_, old_row, new_row) => {
    breach = breach_by_edit(before, tx, reader, old_row, new_row) else return true
    false
  })

  kept_no_breach = tx.keeps_rule(breach, no_breach)
  proved require kept_no_breach

  amendments_whole = after.book.all_changes(before.book, (id, _, _) => {
    brings_its_replacement(before, after, reader, id)
      and retires_its_original(before, after, reader, id)
  })

  kept_amendments_whole =
    tx.keeps_rule("an amendment takes effect whole or not at all", amendments_whole)
  proved require kept_amendments_whole
}

// Which of the store's rules it breaks, if any, to add, edit or remove this row of the book. It
// leaves a rule that an amendment has just made to the two functions below.
fn breach_by_edit(
  before: State,
  tx: Tx,
  reader: Reader,
  old_row: Private<Rule>?,
  new_row: Private<Rule>?,
) -> Literal? {
  new_rule = contents(new_row, reader) else return rule_change.record_is_fixed
  if old_row is none and new_rule.replaces_id is not none { return none }
  RuleChange {
    before: contents(old_row, reader) else Rule {
      ..new_rule,
      term: none,
      open_vote: none,
      closed_votes: [],
      open_motion: none,
      closed_motions: [],
    },
    after: new_rule,
    user_id: tx.user_id,
    is_steward: is_steward(tx),
    residents: before.resident_ids(),
    today: before.house.date_at(tx.now),
  }.first_breach()
}

// If this change replaces a rule, it also adds just the rule that the amendment makes.
fn brings_its_replacement(before: State, after: State, reader: Reader, id: Str) -> Bool {
  original = contents(after.book.get(id), reader) else return false
  new_id = original.term?.retirement?.replacement_id else return true
  if contents(before.book.get(id), reader)?.is_retired() == true { return true }
  expected = original.closed_motions.last()?.replacement(id) else return false
  not before.book.has(new_id) and contents(after.book.get(new_id), reader) == expected
}

// If this change adds a new version of a rule, it also retires the old one in its favor.
fn retires_its_original(before: State, after: State, reader: Reader, id: Str) -> Bool {
  if before.book.has(id) { return true }
  original_id = contents(after.book.get(id), reader)?.replaces_id else return true
  contents(before.book.get(original_id), reader)?.is_retired() == false
    and contents(after.book.get(original_id), reader)?.term?.retirement?.replacement_id == id
}
