// What the screen shows, and what each key does.
import extra/term_ui as ui
import ./app { App }
import ./map_view
import ./sidebar

pub fn show(edit app: App) {
  ui.row(height: :fill, () => {
    ui.canvas((edit frame) => map_view.draw(edit frame, app))
    sidebar.show(app)
  })

  view_keys(edit app)
  if ui.is_pressed(:char('q'), help: "quit") { ui.quit() }
  ui.key_help()
}

fn is_typed(key: Char) -> Bool { ui.is_pressed(:char(key)) }

fn view_keys(edit app: App) {
  if is_typed('f') { app.toggle_step_free() }
  if is_typed('[') { app.change_limit(-1) }
  if is_typed(']') { app.change_limit(1) }
}
