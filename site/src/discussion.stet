// The comments on a rule, and the form that adds one.
import avatar { Avatar }
import locale
import widgets/dialog
import ../../src/comments { CommentView }

pub view Discussion(rule_id: Text, said: [CommentView], may_comment: Bool) {
  <section class="stack">
    <h2>"Talk it over"</h2>
    if said.is_empty() {
      <p class="muted">"Nobody has commented yet."</p>
    } else {
      <ul class="stack comments">
        for comment in said { <CommentRow rule_id={rule_id} comment={comment}/> }
      </ul>
    }
    if may_comment {
      <form
        key={rule_id}
        on.submit={
          await Server.comments.add(rule_id, form)
          form.reset()
        }
      >
        <div>
          <textarea
            name="text"
            aria-label="Your comment"
            placeholder="Does this work for you?"
            required
          ></textarea>
        </div>
        <div><button>"Comment"</button></div>
      </form>
    }
  </section>
}

view CommentRow(rule_id: Text, comment: CommentView) {
  action delete() {
    skip if running

    whose: Text = if comment.is_mine { "your" } else { "{comment.author}'s" }
    if await dialog.confirm("Delete {whose} comment?", accept: "Delete it", is_destructive: true) {
      await Server.comments.delete(rule_id, comment.id)
    }
  }

  <li>
    <Avatar name={comment.author}/>
    <div>
      <div class="row">
        <strong>{comment.author}</strong>
        <small class="muted">{locale.date_time(comment.written)}</small>
        // The question would go with its button. If the author moves back in meanwhile, it stays,
        // and the server says why it refuses.
        if comment.may_delete or delete.running {
          <button class="ghost small end" aria-busy={delete.running} on.click={delete()}>
            "Delete"
          </button>
        }
      </div>
      <p class="typed">{comment.text}</p>
    </div>
  </li>
}
