// What the house has said about each rule.
import calls
import server/backend { Tx, User }
import server/private_rows { Private }
import ./access
import ./account
import ./roles { Role }
import ./state { Comment, CommentText, State }

pub data CommentView {
  key id: Text,
  author: Text,
  written: Moment,
  text: Text,
  is_mine: Bool,
  may_delete: Bool,
}

// The oldest comes first.
export query list(user: User, db: State, rule_id: Text) -> List<CommentView> {
  viewer = access.viewer(db, user)
  db.comments.all().under(rule_id).keys().filter_map(((_, id)) => {
    saved = try viewer.comment(db, rule_id, id)
    CommentView {
      id,
      author: account.name_of(db, saved.author_id),
      written: saved.written,
      text: saved.text,
      is_mine: saved.author_id == viewer.id,
      may_delete: viewer.may_delete(db, saved),
    }
  })
}

export mutation add(user: User, edit db: State, edit tx: Tx, rule_id: Text, text: CommentText) {
  _ = access.resident(db, user, "comment").rule(db, rule_id)
  comment = Comment { author_id: user.id, written: tx.now, text }
  db.comments.insert((rule_id, tx.new_id()), Private(state.row_owner, comment))
}

// A comment can't be edited, so its id is enough to say what the caller saw.
export mutation delete(user: User, edit db: State, rule_id: Text, id: Text) {
  // There's always someone who can delete a comment: its author while they live here, and a steward
  // once they don't. Nobody else can.
  claim if (old db).saved_comment((rule_id, id)) is some(comment) {
    succeeds
      == if (old db).residents.has(comment.author_id) {
        user.id == comment.author_id
      } else {
        user.role >= Role.steward.rank()
      }
  }

  // It's then gone, and no other comment has changed.
  claim if succeeds {
    db.saved_comment((rule_id, id)) is none
      and db.comments.differs_only_at(old db.comments, (rule_id, id))
  }

  viewer = access.viewer(db, user)
  saved = viewer.comment(db, rule_id, id) else return
  if not viewer.may_delete(db, saved) {
    fail calls.forbidden(
      if viewer.is_steward {
        "Its author lives here, so only they can delete this comment."
      } else {
        "You can only delete your own comments."
      }
    )
  }

  db.comments.remove((rule_id, id))
}
