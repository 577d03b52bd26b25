// The controls for the rulebook as a whole.
import icons { Icon }
import widgets/dialog
import widgets/menus
import ../month/presets { Preset }
import ../state/desk

action ask_to_start_from(preset: Preset) {
  skip if running

  if not desk.is_ready_made() {
    agreed = await dialog.confirm(
      "Replace your clauses with “{preset.label}”?",
      detail: "Undo brings yours back, but not once you've reloaded or left this page.",
      accept: "Replace",
      is_destructive: true,
    )
    if not agreed { return }
  }

  desk.start_from(preset)
}

pub view Toolbar() {
  <div class="toolbar">
    <a class="button ghost to-clauses" href="#clauses"><Icon name={icons.arrow_down}/>"Clauses"</a>
    <button
      class="icon ghost"
      aria-label="Undo"
      data-tip="Undo"
      disabled={not desk.can_undo}
      on.click={desk.undo_change()}
    >
      <Icon name={icons.undo_2}/>
    </button>
    <button
      class="icon ghost"
      aria-label="Redo"
      data-tip="Redo"
      disabled={not desk.can_redo}
      on.click={desk.redo_change()}
    >
      <Icon name={icons.redo_2}/>
    </button>
    <menus.Menu>
      view label() { "Start from"<Icon name={icons.chevron_down}/> }
      for preset in Preset.all {
        <menus.MenuItem aria-label={preset.label} on.click={ask_to_start_from(preset)}>
          <span class="preset">{preset.label}<small class="muted">{preset.summary}</small></span>
        </menus.MenuItem>
      }
    </menus.Menu>
  </div>
}
