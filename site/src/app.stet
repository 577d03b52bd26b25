// Right of Way: build the clauses that share out a customer's inbox, and see what they do to a
// month of competing campaigns.
import icons { Icon }
import widgets/dialog
import widgets/shortcuts
import widgets/tooltips
import ./state/desk
import ./state/shelf
import ./views/clause_list { ClauseList }
import ./views/results { Results }
import ./views/story { StoryDialog }
import ./views/summary { Summary }
import ./views/toolbar { Toolbar }

// Undo doesn't outlast the page, so a preset replaces someone's own clauses only if they agree.
claim before desk.start_from(_) {
  desk.is_ready_made returned true or dialog.confirm returned true
}

// No change is saved over clauses that this tab hasn't shown.
claim before shelf.save(_) { desk.may_change returned true }

type Shortcut = undo | redo

const commands = [
  shortcuts.Command { id: Shortcut.undo, label: "Undo", keys: "mod+z" },
  shortcuts.Command { id: Shortcut.redo, label: "Redo", keys: "mod+shift+z" },
]

var listener = shortcuts.Listener()

fn press(key: KeyEvent) {
  shortcut = @listener.press(key, commands) else return
  match shortcut {
    :undo => desk.undo_change()
    :redo => desk.redo_change()
  }
}

view Page() {
  <div class="app" on.keydown={press(event)}>
    <header>
      <h1><Icon name={icons.mails}/>"Right of Way"</h1>
      <p class="muted wide-only">"Five teams, one inbox. You decide whose email gets through."</p>
      <Toolbar/>
    </header>
    <ClauseList/>
    <main>
      if shelf.is_unreadable {
        <p class="alert warning" role="alert">
          "Your saved clauses couldn't be read, so these are the house rules."
        </p>
      }
      if desk.was_refused {
        <p class="alert warning" role="alert">
          "Another tab had changed the clauses, so your change wasn't made. These are the latest."
        </p>
      }
      <Summary/>
      <Results/>
    </main>
    if shelf.is_unsaved {
      <p class="alert warning unsaved" role="alert">
        "Your latest changes aren't saved on this device, and will be lost if you reload or leave."
      </p>
    }
    <StoryDialog/>
    <dialog.ConfirmDialog/>
    <tooltips.Tooltips/>
  </div>
}
