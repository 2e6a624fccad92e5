// A grid of terminal cells to draw lines on. Each cell is a Braille character of 2 by 4 dots, which
// are about square.
import extra/tui { Color, Frame, Style }

const blank_braille: u32 = 0x2800
const dot_bits: [[u8; 2]; 4] = [[0x01, 0x08], [0x02, 0x10], [0x04, 0x20], [0x40, 0x80]]

// A position in dots from the top left. It may be far outside the grid.
pub data Dot { x: Int, y: Int }

pub fn Dot.cell(self) -> (Int, Int) { (@x.floor_div(2), @y.floor_div(4)) }

pub fn Dot.halfway_to(self, other: Dot) -> Dot {
  Dot { x: (@x + other.x) / 2, y: (@y + other.y) / 2 }
}

// A symbol hides its cell's dots, and a shade lies behind both.
pub type Pen = dots(Color) | symbol(Char, Color) | shade(Color)

data Cell { dots: u8 = 0, symbol: Char? = none, style: Style = Style {} }

pub type Sketch { columns: Size, rows: Size, cells: List<Cell> }

pub fn Sketch.new(columns: Size, rows: Size) -> Sketch {
  Sketch { columns, rows, cells: List.filled(columns * rows, Cell {}) }
}

pub fn Sketch.plot(edit self, dot: Dot, pen: Pen) {
  (column, row) = dot.cell()
  if not (0 <= column < @columns and 0 <= row < @rows) { return }
  edit cell = @cells[row * @columns + column]
  match pen {
    :dots(color) => {
      cell.dots |= dot_bits[dot.y % 4][dot.x % 2]
      if cell.symbol is none { cell.style.color = color }
    }
    :symbol(symbol, color) => (cell.symbol, cell.style.color) = (symbol, color)
    :shade(color) => cell.style.background = color
  }
}

// Steps along the line's longer axis, but only across the grid, however far the line goes on.
pub fn Sketch.line(edit self, from: Dot, to: Dot, pen: Pen) {
  (across, down) = (to.x - from.x, to.y - from.y)
  if across.abs() >= down.abs() {
    for x in max(min(from.x, to.x), 0)..=min(max(from.x, to.x), 2 * @columns) {
      @plot(Dot { x, y: from.y + fraction_of(down, x - from.x, across) }, pen)
    }
  } else {
    for y in max(min(from.y, to.y), 0)..=min(max(from.y, to.y), 4 * @rows) {
      @plot(Dot { x: from.x + fraction_of(across, y - from.y, down), y }, pen)
    }
  }
}

fn fraction_of(amount: Int, part: Int, whole: Int) -> Int {
  if part == 0 { return 0 }
  amount.mul_div(part, whole, :half_even) else panic("the part is no larger than the whole")
}

pub fn Sketch.paint(self, edit frame: Frame) {
  for at, cell in @cells {
    braille = Char.of(blank_braille + cell.dots) else panic("all 256 patterns are characters")
    symbol = cell.symbol else if cell.dots == 0 { ' ' } else { braille }
    frame.put(at % @columns, at / @columns, "{symbol}", cell.style)
  }
}
