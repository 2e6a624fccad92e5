// What the screen shows, and what each key does.
import extra/term_ui as ui
import extra/tui { Key, Style }
import ./app { App }
import ./cursor { Heading }
import ./dialogs
import ./layers
import ./map_view
import ./palette
import ./sidebar
import ./wording

const arrows: [(Key, Heading); 4] = [(:up, :up), (:down, :down), (:left, :left), (:right, :right)]
const corners_per_leap = 8

// `folder` is the map's, where proposals are kept.
pub fn show(edit app: App, folder: Path) {
  // A notice lasts until the next key, unless that only redraws the screen.
  ui.intercept_keys(event => {
    if event is not :key(:char('l'), :ctrl) { app.notice.clear() }
    false
  })

  ui.row(height: :fill, () => {
    ui.column(width: :fill, () => {
      ui.styled_text(layers.legend(app), wraps: false)
      ui.canvas((edit frame) => map_view.draw(edit frame, app))
    })

    sidebar.show(app)
  })

  ui.text(status(app), Style { color: palette.amber, bold: true })
  ui.key_help()

  cursor_keys(edit app)
  if app.drawing is none { editing_keys(edit app, folder) } else { drawing_keys(edit app) }
  view_keys(edit app)
  if is_typed('q', "quit") {
    if app.has_unsaved_work() { app.ask(:quit) } else { ui.quit() }
  }

  dialogs.show(edit app, folder)
}

fn status(app: App) -> Text {
  draft = app.draft_crossing() else return app.notice
  if not app.notice.is_empty() { return app.notice }
  if draft.from == draft.to {
    return "Use the arrows to reach the other end of the {draft.kind.name}."
  }

  "Drawing {wording.crossing(app.town.corners, draft)}"
}

fn is_typed(key: Char, help: Str = "") -> Bool { ui.is_pressed(:char(key), help: help) }

fn cursor_keys(edit app: App) {
  for (key, heading) in arrows {
    if ui.is_pressed(key) { app.move_cursor(heading, 1) }
    if ui.is_pressed(key, mods: :shift) { app.move_cursor(heading, corners_per_leap) }
  }

  if ui.is_pressed(:tab) { app.visit_stop(1) }
  if ui.is_pressed(:tab, mods: :shift) { app.visit_stop(-1) }
  if is_typed('/') { app.ask(:search) }
  if is_typed('+') { app.change_zoom(1) }
  if is_typed('-') { app.change_zoom(-1) }
}

fn editing_keys(edit app: App, folder: Path) {
  if is_typed(',') { app.slide_stop(-1) }
  if is_typed('.', "slide") { app.slide_stop(1) }
  if is_typed('a', "add") { app.add_stop() }
  if is_typed('x') { app.remove_stop() }
  if is_typed('b', "bridge") { app.start_crossing(:footbridge) }
  if is_typed('t') { app.start_crossing(:stairs) }
  if is_typed('e') { app.erase_crossing() }
  if is_typed('m') { app.toggle_candidate() }
  if is_typed('g', "suggest") { app.suggest() }
  if is_typed('s', "save") { app.ask(:save) }
  if is_typed('o') { dialogs.list_proposals(edit app, folder) }
  if is_typed('u') { app.undo() }
  if is_typed('r') { app.reset() }
}

fn drawing_keys(edit app: App) {
  if ui.is_pressed(:enter, help: "end it here") { app.finish_crossing() }
  if ui.is_pressed(:escape, help: "cancel") { app.cancel_crossing() }
}

fn view_keys(edit app: App) {
  if is_typed('f', "step-free") { app.toggle_step_free() }
  if is_typed('w', "ways") { app.toggle_counting() }
  if is_typed('v') { app.next_layer() }
  if is_typed('?', "help") { app.ask(:help) }
  if is_typed('c') { app.compare() }
  if is_typed('[') { app.change_limit(-1) }
  if is_typed(']') { app.change_limit(1) }
}
