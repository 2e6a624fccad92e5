// A grid of terminal cells to draw lines on. Each cell is a Braille character of 2 by 4 dots, which
// are about square.
import extra/tui { Color, Frame, Style }

const blank_braille: u32 = 0x2800
const dot_bits: [[u8; 2]; 4] = [[0x01, 0x08], [0x02, 0x10], [0x04, 0x20], [0x40, 0x80]]

// A position in dots from the top left. It may be far outside the grid.
pub data Dot { x: Int, y: Int }

pub fn Dot.cell(self) -> (Int, Int) { (@x.floor_div(2), @y.floor_div(4)) }

pub fn Dot.in_next_cell(self) -> Dot { Dot { ..self, x: @x + 2 } }

pub fn Dot.halfway_to(self, other: Dot) -> Dot {
  Dot { x: (@x + other.x) / 2, y: (@y + other.y) / 2 }
}

// A symbol hides its cell's dots, and dots hide a backdrop. A shade lies behind them all. Of two
// symbols, the later one shows. An overlay is a symbol too, except in a cell that's kept clear,
// where it's as if it hadn't been drawn.
pub type Pen =
  | dots(Color)
  | symbol(Char, Color)
  | overlay(Char, Color)
  | backdrop(Char, Color)
  | shade(Color)

data Cell {
  dots: u8 = 0,
  symbol: Char? = none,
  backdrop: Char = ' ',
  style: Style = Style {},
  // This is apart from `symbol`, since the cell may yet be kept clear.
  overlay: (Char, Color)? = none,
  is_kept_clear: Bool = false,
}

fn Cell.shown(self) -> (Char, Style) {
  if @overlay is some((symbol, color)) and not @is_kept_clear {
    return (symbol, Style { ..@style, color })
  }

  braille = Char.of(blank_braille + @dots) else panic("all 256 patterns are characters")
  (@symbol else if @dots == 0 { @backdrop } else { braille }, @style)
}

pub type Sketch { columns: Size, rows: Size, cells: List<Cell> }

pub fn Sketch.new(columns: Size, rows: Size) -> Sketch {
  Sketch { columns, rows, cells: List.filled(columns * rows, Cell {}) }
}

pub fn Sketch.plot(edit self, dot: Dot, pen: Pen, keeps_clear: Bool = false) {
  (column, row) = dot.cell()
  if not (0 <= column < @columns and 0 <= row < @rows) { return }
  edit cell = @cells[row * @columns + column]
  if keeps_clear { cell.is_kept_clear = true }
  match pen {
    :dots(color) => {
      cell.dots |= dot_bits[dot.y % 4][dot.x % 2]
      if cell.symbol is none { cell.style.color = color }
    }
    :symbol(symbol, color) => (cell.symbol, cell.style.color, cell.overlay) = (symbol, color, none)
    :overlay(symbol, color) => cell.overlay = (symbol, color)
    :backdrop(symbol, color) => (cell.backdrop, cell.style.color) = (symbol, color)
    :shade(color) => cell.style.background = color
  }
}

// Pens that fill a cell move a cell at a time, or their lines would be two cells thick.
pub fn Sketch.line(edit self, from: Dot, to: Dot, pen: Pen, keeps_clear: Bool = false) {
  if pen is :dots(_) {
    follow(
      (from.x, from.y),
      (to.x, to.y),
      (2 * @columns, 4 * @rows),
      (x, y) => @plot(Dot { x, y }, pen, keeps_clear),
    )
  } else {
    follow(
      from.cell(),
      to.cell(),
      (@columns, @rows),
      (x, y) => @plot(Dot { x: 2 * x, y: 4 * y }, pen, keeps_clear),
    )
  }
}

// Steps along a line's longer axis, but only from 0 to `size`, however far the line goes on.
fn follow(from: (Int, Int), to: (Int, Int), size: (Int, Int), visit: fn(Int, Int)) {
  (across, down) = (to.0 - from.0, to.1 - from.1)
  if across.abs() >= down.abs() {
    for x in max(min(from.0, to.0), 0)..=min(max(from.0, to.0), size.0) {
      visit(x, from.1 + fraction_of(down, x - from.0, across))
    }
  } else {
    for y in max(min(from.1, to.1), 0)..=min(max(from.1, to.1), size.1) {
      visit(from.0 + fraction_of(across, y - from.1, down), y)
    }
  }
}

fn fraction_of(amount: Int, part: Int, whole: Int) -> Int {
  if part == 0 { return 0 }
  amount.mul_div(part, whole, :half_even) else panic("the part is no larger than the whole")
}

pub fn Sketch.paint(self, edit frame: Frame) {
  for at, cell in @cells {
    (symbol, style) = cell.shown()
    frame.put(at % @columns, at / @columns, "{symbol}", style)
  }
}
