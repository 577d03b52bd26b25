// The rulebook, with a group for each kind of clause.
import icons { Icon }
import extra/sortable { Sortable }
import ../reports/priorities { puts_any_ahead }
import ../reports/runs { count_stopped_by }
import ../reports/wording { clause_text }
import ../rules/clauses { Clause, Kind, is_outranked }
import ../rules/drafts { ClauseDraft, draft_of }
import ../state/desk
import ../state/played
import ../state/shelf
import ./clause_editor { ClauseEditor }

var editing: ClauseDraft? = none

pub view ClauseList() {
  <aside id="clauses" aria-label="Clauses">
    for kind in Kind.all { <Group kind={kind}/> }
    <section class="always">
      <h2>"Whatever the clauses say"</h2>
      <ul>
        <li>"Nobody gets marketing after unsubscribing."</li>
        <li>"Receipts go at once, and count toward nothing."</li>
        <li>"A waiting email is checked again every hour, and dropped when its offer ends."</li>
      </ul>
    </section>
  </aside>
  if @editing is some(start) { <ClauseEditor start={start} on.close={@editing = none}/> }
}

view Group(kind: Kind) {
  live members = shelf.book.clauses.filter(clause => clause.rule.kind() == kind)

  <section id="group-{kind.name}" tabindex="-1">
    <header>
      <h2>{kind.heading}</h2>
      <button
        class="ghost small"
        aria-label="Add {kind.noun}"
        on.click={@editing = ClauseDraft { kind }}
      >
        <Icon name={icons.plus}/>"Add"
      </button>
    </header>
    if @members.is_empty() {
      <p class="muted">{without(kind)}</p>
    } else if kind == :priority {
      <Sortable
        class="ladder"
        items={@members}
        id={clause => clause.id}
        name={clause_text}
        label="Priorities, highest first"
        on.move={desk.move(value.id, value.before)}
      >
        view row(clause) { <Card clause={clause}/> }
      </Sortable>
    } else {
      for clause in @members { <div class="loose"><Card clause={clause}/></div> }
    }
  </section>
}

table without(kind: Kind) -> Str {
  :priority => "First come, first served."
  :gap      => "Emails may arrive all at once."
  :cap      => "There's no limit to a week's email."
  :quiet    => "Emails may arrive at any hour."
  :cancel   => "A waiting email still goes after a purchase."
}

view Card(clause: Clause) {
  sentence = clause_text(clause)

  <div class="clause" class.off={not clause.is_on}>
    <button
      class="plain words"
      aria-label="Edit: {sentence}"
      on.click={@editing = draft_of(clause)}
    >
      <span class="sentence">{sentence}</span>
      <small class="effect"><Effect clause={clause}/><Icon name={icons.pencil}/></small>
    </button>
    <input
      type="checkbox"
      role="switch"
      aria-label="Use: {sentence}"
      checked={clause.is_on}
      on.change={desk.put(Clause { ..clause, is_on: checked })}
    />
  </div>
}

view Effect(clause: Clause) {
  live stopped = count_stopped_by(clause.id, played.trips).with_noun("email", "emails")
  live ladder = shelf.book.clauses.filter(other => other.is_on and other.rule == :priority)

  if not clause.is_on {
    "Switched off"
  } else if @ladder.find(clause) is some(place) {
    "Rank {place + 1} of {@ladder.size}"
    if is_outranked(@ladder, place) {
      ". No effect unless it's moved up"
    } else if not puts_any_ahead(@ladder, place) {
      ". Puts no email ahead of another"
    }
    if clause.saves_slots { ". Holds up {@stopped}" }
  } else if clause.rule is :cancel(_) {
    "Cancels {@stopped}"
  } else {
    "Holds up {@stopped}"
  }
}
