// The boxes that open over the map.
import extra/term_ui as ui
import ./app { App }

pub fn show(edit app: App) {
  match app.dialog else return {
    :search => search(edit app)
  }
}

fn close_on_escape(edit app: App) {
  if ui.is_pressed(:escape, help: "close") { app.dialog = none }
  ui.key_help()
}

fn search(edit app: App) {
  ui.dialog("search", "Go to", () => {
    if ui.text_input("query", edit app.typed, placeholder: "a corner's id, or a street") {
      app.search()
    }

    close_on_escape(edit app)
  })
}
