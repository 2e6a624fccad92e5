// What the screen shows, and what each key does.
import extra/term_ui as ui
import ./app { App }

pub fn show(edit app: App) {
  ui.panel("Walking reach", height: :fill, () => {
    ui.label("{app.town.corners.size} corners, {app.town.ways.size} streets and stairs")
  })

  if ui.is_pressed(:char('q'), help: "quit") { ui.quit() }
  ui.key_help()
}
