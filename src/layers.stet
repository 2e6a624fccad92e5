// The ways to color the map, and the legend for each.
import extra/tui { Color, Run, Style }
import ./app { App }
import ./palette { bands }
import ./reach { Change, Minutes }
import ./wording

// Each band is half of the limit wide, so the first two are within reach.
fn time_band(ms: Int, limit: Minutes) -> Int {
  min(max(ms - 1, 0) / (limit * 30_000), bands.size - 1)
}

expect [0, 150_000, 300_000, 300_001, 9_000_000].map(ms => time_band(ms, 5)) == [0, 0, 1, 2, 4]

pub fn color(app: App, corner: Size) -> Color {
  match app.layer {
    :reach => palette.change_color(app.survey.change_at(corner))
    :time => {
      walk = app.survey.trips.slower(corner) else return palette.gray
      bands[time_band(walk.ms, app.survey.limit)]
    }
    :height => {
      height = app.town.corners[corner].elevation - app.bounds.bottom
      bands[height * bands.size / (app.bounds.top - app.bounds.bottom + 1)]
    }
  }
}

fn swatch(text: Str, shade: Color) -> Run { Run { text, style: Style { color: shade } } }

fn change_swatch(change: Change, name: Str) -> Run {
  swatch("{palette.change_symbol(change)} {name}  ", palette.change_color(change))
}

pub fn legend(app: App) -> List<Run> {
  match app.layer {
    :reach if app.survey.counting is :both_ways => [
      change_swatch(:stays_in, "in reach"),
      change_swatch(:stays_out, "out"),
      swatch("{palette.too_far_home_symbol} too far home  ", palette.change_color(:stays_out)),
      change_swatch(:gains, "gains"),
      change_swatch(:loses, "loses"),
    ]
    :reach => [
      change_swatch(:stays_in, "in reach"),
      change_swatch(:stays_out, "out of reach"),
      change_swatch(:gains, "gains"),
      change_swatch(:loses, "loses"),
    ]
    :time => {
      var runs: List<Run> = [Run { text: "Min" }]
      for band in 0..bands.size - 1 {
        runs.push(swatch(" ■ ≤{F64((band + 1) * app.survey.limit) / 2.0}", bands[band]))
      }

      runs + [swatch(" ■ more", bands[bands.size - 1]), swatch(" ■ no path", palette.gray)]
    }
    :height => {
      lowest: List<Run> = [Run { text: "Height {wording.metres(app.bounds.bottom)} " }]
      lowest
        + bands.map(band => swatch("■", band))
        + [Run { text: " {wording.metres(app.bounds.top)}" }]
    }
  }
}
