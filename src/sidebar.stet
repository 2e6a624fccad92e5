// The numbers beside the map.
import extra/term_ui as ui
import extra/tui { Style }
import ./app { App }
import ./palette { change_color, change_symbol }
import ./reach { Change, Tally }
import ./survey { Survey }
import ./wording

const width = 28

pub fn show(app: App) {
  ui.column(width: :fixed(width), () => { totals(app.survey.value) })
}

fn line(name: Str, value: Str, style: Style = Style {}) {
  ui.row(gap: 1, () => {
    ui.label(name, style, width: :fill)
    ui.label(value, style, width: :fixed(value.char_count()))
  })
}

fn share(tally: Tally) -> Text {
  "{tally.within().with_commas()} {wording.percent(tally.within(), tally.everyone()).pad_start(4)}"
}

fn change_line(change: Change, name: Str, count: Int) {
  line("{change_symbol(change)} {name}", wording.signed(count), Style {
    color: change_color(change),
  })
}

fn totals(survey: Survey) {
  ui.panel("{survey.mode.title}, {survey.limit} min", () => {
    line("Today", share(survey.tally_today))
    line("Proposal", share(survey.tally), Style { bold: true })
    change_line(:gains, "Gain", survey.comparison.gain)
    change_line(:loses, "Lose", -survey.comparison.lose)
    line("No path to a stop", survey.tally.cut_off.with_commas())
  })
}
