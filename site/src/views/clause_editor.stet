// Adds or changes a clause, and plays the month with it before it's saved.
import widgets/dialog
import ../reports/wording { clause_text }
import ../rules/clauses { Clause, Kind }
import ../rules/drafts { ClauseDraft, draft_of }
import ../state/desk
import ../state/played
import ../state/shelf
import ./clause_fields { ClauseFields }
import ./summary { Figures }

table explanation(kind: Kind) -> Str {
  :priority => "Decides who goes first among emails that are waiting together. It can't take back a slot that's already used."
  :gap      => "Spaces out the emails that it covers. Others neither wait for it nor start it."
  :cap      => "Counts the emails that it covers together, over a rolling week. It doesn't start again on Monday."
  :quiet    => "Holds emails at these times every day, even if their offers run out meanwhile."
  :cancel   => "Drops the emails that are waiting when the customer does this. Later ones still go."
}

pub view ClauseEditor(start: ClauseDraft, on.close) {
  var draft = start
  live clause = @draft.finish(shelf.book.unused_id())
  live title = "{if start.id is none { "New" } else { "Edit" }} {start.kind.noun}"

  // Another tab may have changed the clause, or removed it and given its id to a different one.
  live is_stale = start.id is some(id) and shelf.book.get(id).map(draft_of) != start
  live problem: Text? = if @is_stale {
    "Another tab has changed this clause. Cancel to see how."
  } else {
    @draft.problem()
  }

  fn save() {
    shelf.catch_up()
    if @problem is not none { return }
    desk.put(copy (@clause else return))
    on.close()
  }

  // The button that opened the editor goes with its clause, so the focus needs somewhere else.
  fn remove(id: Int) {
    shelf.catch_up()
    if @is_stale { return }
    desk.remove(id)
    on.close()
    Window.focus("group-{start.kind.name}")
  }

  // A plain Dialog would close at a click outside it, and lose the draft.
  <dialog.AlertDialog class="editor" aria-label={@title} on.close={on.close()}>
    <form on.submit={save()}>
      <hgroup><h2>{@title}</h2><p class="muted">{explanation(start.kind)}</p></hgroup>
      <ClauseFields draft={edit @draft}/>
      <div class="preview" role="status">
        if @problem is some(problem) {
          <p class="danger">{problem}</p>
        } else if @clause is some(clause) {
          <Preview clause={clause}/>
        }
      </div>
      <footer>
        if start.id is some(id) and not @is_stale {
          <button type="button" class="ghost danger remove" on.click={remove(id)}>"Remove"</button>
        }
        <button type="button" on.click={on.close()}>"Cancel"</button>
        <button class="primary" disabled={@problem is not none}>"Save"</button>
      </footer>
    </form>
  </dialog.AlertDialog>
}

view Preview(clause: Clause) {
  live counts = played.totals_with(clause)

  <p class="sentence">"{clause_text(clause)}."</p>
  if clause.is_on {
    <Figures counts={@counts} before={played.totals}/>
  } else {
    <p class="muted">"This clause is switched off, so it changes nothing."</p>
  }
}
