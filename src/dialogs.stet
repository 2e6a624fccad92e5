// The boxes that open over the map.
import unicode
import extra/term_ui as ui
import extra/tui { Style }
import ./app { App }
import ./palette
import ./storage
import ./suggest { Suggestion }
import ./wording

const help: Str = embed "help.txt"

pub fn show(edit app: App, folder: Path) {
  match app.dialog else return {
    :help => page(edit app, "Keys and symbols", help)
    :search => search(edit app)
    :suggestions(ranked) => suggestions(edit app, ranked)
    :comparison(summary) => page(edit app, "Against today", summary)
    :save => save(edit app, folder)
    :open(names) => open(edit app, folder, names)
    :quit => confirm_quit(edit app)
  }
}

fn close_on_escape(edit app: App) {
  if ui.is_pressed(:escape, help: "close") { app.dialog = none }
  ui.key_help()
}

fn page(edit app: App, title: Str, text: Str) {
  lines = text.lines()
  ui.dialog(title, title, width: :fixed(80), height: :percent(95), () => {
    ui.scroll_list("lines", lines.size, line => ui.label(lines[line]))
    close_on_escape(edit app)
  })
}

fn search(edit app: App) {
  ui.dialog("search", "Go to", () => {
    if ui.text_input("query", edit app.typed, placeholder: "a corner's id, or a street") {
      app.search()
    }

    close_on_escape(edit app)
  })
}

const suggestion_columns = [
  ui.TableColumn { title: "Candidate, best first" },
  ui.TableColumn { title: "Gain the bus", width: :fixed(12), align: :right },
  ui.TableColumn { title: "Walk less", width: :fixed(10), align: :right },
]

fn suggestions(edit app: App, ranked: [Suggestion]) {
  view = app.survey.mode.title.lower_ascii()
  title = "Best next stop: {view}, {app.survey.limit} min, {app.survey.counting.title}"
  ui.dialog("suggestions", title, width: :fixed(56), () => {
    app.selected = ui.table_list(
      "ranked",
      suggestion_columns,
      ranked.size,
      app.selected,
      height: :at_most(12),
      (row, column) => match column {
        0 => ui.label(ranked[row].stop.name)
        1 => ui.label(wording.signed(ranked[row].effect.gain), align: :right)
        else => ui.label(ranked[row].effect.shorter.with_commas(), align: :right)
      },
    )
    if ui.is_pressed(:enter, help: "add it") { app.accept(ranked[app.selected]) }
    close_on_escape(edit app)
  })
}

// After a failure the box stays open, so that the planner can try again.
fn save(edit app: App, folder: Path) {
  ui.dialog("save", "Save this proposal as", () => {
    if ui.text_input("name", edit app.typed, placeholder: "a new name") {
      save_as_typed(edit app, folder)
    }

    close_on_escape(edit app)
  })
}

fn save_as_typed(edit app: App, folder: Path) {
  name: Text = unicode.trim(app.typed)
  storage.save_proposal(folder, name, app.town.value, app.survey.plan, app.survey.limit) catch e {
    return app.say("Can't save: {e.message}")
  }

  app.mark_saved(name)
}

pub fn list_proposals(edit app: App, folder: Path) {
  names = storage.proposal_names(folder) catch e { return app.say("Can't open: {e.message}") }
  if names.is_empty() { app.say("No proposal has been saved yet.") } else { app.ask(:open(names)) }
}

fn open(edit app: App, folder: Path, names: [Text]) {
  ui.dialog("open", "Open a proposal", () => {
    if app.shows_unsaved_work() {
      ui.label("The one on the map isn't saved.", Style { color: palette.red })
    }

    app.selected =
      ui.list("names", names.size, app.selected, height: :at_most(12), at => ui.label(names[at]))
    if ui.is_pressed(:enter, help: "open") { open_named(edit app, folder, names[app.selected]) }
    close_on_escape(edit app)
  })
}

fn open_named(edit app: App, folder: Path, name: Str) {
  plan = storage.load_proposal(folder, name, app.town.value) catch e {
    return app.say("Can't open: {e.message}")
  }

  app.open(name, plan)
}

fn confirm_quit(edit app: App) {
  is_on_map = app.shows_unsaved_work()
  title = if is_on_map { "This proposal isn't saved" } else { "Earlier work isn't saved" }
  ui.dialog("quit", title, () => {
    if is_on_map {
      if ui.is_pressed(:char('s'), help: "save") { app.ask(:save) }
    } else {
      // Saving isn't offered, since that would save the wrong proposal.
      ui.text("After Esc, u brings it back. That may take more than one press.")
    }

    if ui.is_pressed(:char('y'), help: "quit anyway") { ui.quit() }
    close_on_escape(edit app)
  })
}
