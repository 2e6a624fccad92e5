// The colors and symbols that the map and the side panel share. They're middle tones, which can be
// read on a dark terminal or a light one.
import extra/tui { Color, Style }
import ./reach { Change }

pub const green: Color = :numbered(35)
pub const red: Color = :numbered(203)
pub const blue: Color = :numbered(33)
pub const gray: Color = :numbered(244)
pub const amber: Color = :numbered(214)
pub const pink: Color = :numbered(170)
pub const teal: Color = :numbered(37)
pub const ravine: Color = :numbered(94)
pub const route: Color = :numbered(237)

// From quick to slow, or from low to high.
pub const bands: [Color; 5] = [blue, green, :numbered(184), :numbered(208), :numbered(160)]

pub const stop_style = Style { color: amber, bold: true, reverse: true }
pub const cursor_style = Style { color: pink, bold: true, reverse: true }

pub table change_color(change: Change) -> Color {
  :gains     => green
  :loses     => red
  :stays_in  => blue
  :stays_out => gray
}

// These say the same as the colors, for those who can't see them.
pub table change_symbol(change: Change) -> Char {
  :gains     => '▲'
  :loses     => '▼'
  :stays_in  => '●'
  :stays_out => '○'
}

pub const too_far_home_symbol: Char = '◐'
pub const way_home_symbol: Char = '+'
