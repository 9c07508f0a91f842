// Reads the screen as a player sees it, by its characters and its colors. It shares no code with
// the drawing, so keep it that way.
import extra/tui { Frame, Style }
import ../robots { Color, Robot }

pub data Cell { char: Char, style: Style }

// The frame's cells, by row and then column.
pub fn cells_of(frame: Frame) -> List<List<Cell>> {
  frame.runs().map(runs => {
    var row = List<Cell>()
    for run in runs {
      for char in run.text.chars { row.push(Cell { char, style: run.style }) }
    }

    row.grow_to(frame.columns, Cell { char: ' ', style: Style {} })
    row
  })
}

pub fn text_of(cells: [Cell]) -> Text {
  var text = ""
  for cell in cells { text.push_char(cell.char) }
  text.trim()
}

// What a person would call a color. The game is free to choose another red, but not a blue.
pub type Shade = red | yellow | green | blue | black | dark_gray | light_gray | other

pub table shade(color: tui.Color) -> Shade {
  :red                 => :red
  :yellow              => :yellow
  :green               => :green
  :blue                => :blue
  :numbered(232..=235) => :black
  :numbered(238..=244) => :dark_gray
  :numbered(248..=255) => :light_gray
  :numbered(number)    => shade_in_cube(Int(number))
  else                 => :other
}

// A terminal's colors 16 to 231 are a cube, with six strengths each of red, green and blue.
fn shade_in_cube(number: Int) -> Shade {
  if not 16 <= number <= 231 { return :other }
  (red, green, blue) = ((number - 16) / 36, (number - 16) / 6 % 6, (number - 16) % 6)
  strong = 2 * max(red, max(green, blue)) / 3
  match (red > strong, green > strong, blue > strong) {
    (true, false, false) => :red
    (true, true, false) => :yellow
    (false, true, false) => :green
    (false, false, true) => :blue
    else => :other
  }
}

// What a player can tell about one robot.
pub data Sighting { robot: Robot, is_faulty: Bool, is_gathered: Bool, is_matched: Bool }

// Reads the warehouse back, finding each robot by its face. It goes by the characters alone, and
// then expects the colors to say the same.
pub fn sightings(picture: [List<Cell>]) -> List<Sighting> {
  var seen = List<Sighting>()
  for row, cells in picture {
    for column, cell in cells {
      if cell.char != '[' { continue }
      bay = picture[row - 1..row + 3].map(line => copy line[column - 1..column + 7])
      aisle = text_of(picture[row + 1][..5]).to_int() else panic("no aisle")
      sighting = read_bay(bay, aisle)
      expect_colors(bay, sighting)
      seen.push(sighting)
    }
  }

  seen
}

// A bay's rows have the load and the mark, the face, the drive, and the floor with a color's name.
fn read_bay(bay: [List<Cell>], aisle: Int) -> Sighting {
  (is_faulty, is_gathered) = match (text_of(bay[1])[..], text_of(bay[0][6..])[..]) {
    ("[x_x]", "") => (true, false)
    ("[x_x]", "✓") => (true, true)
    ("[^_^]", "") => (false, false)
    ("[>_<]", "✗") => (false, true)
    else => panic("the face {text_of(bay[1])} doesn't go with {text_of(bay[0])}")
  }

  floor = text_of(bay[3])
  robot = Robot {
    color: Color.all.first_where(color => floor.contains(color.name)) else panic("no color"),
    aisle,
    load: match text_of(bay[0][..6]) {
      "▓▓▓" => :crate
      "(≡)" => :drum
      "" => :empty
      else => panic("no load")
    },
    drive: match text_of(bay[2]) {
      "O-O" => :wheels
      "═══" => :treads
      "/ \\" => :legs
      else => panic("no drive")
    },
  }

  Sighting { robot, is_faulty, is_gathered, is_matched: floor.contains("━") }
}

fn expect_colors(bay: [List<Cell>], seen: Sighting) {
  tint: Shade = if not seen.is_gathered { :black } else if seen.is_faulty { :green } else { :red }
  paint = Shade.from_name(seen.robot.color.name) else panic("no such shade")
  for row, cells in bay {
    lit: Shade = if row == 0 or row == 2 { :light_gray } else { paint }
    for cell in cells {
      expect shade(cell.style.background) == tint
      if cell.char == ' ' { continue }

      // The mark stays bright, whoever the next filter matches.
      is_lit = seen.is_matched or cell.char is '✓' | '✗'
      expect shade(cell.style.color) == if is_lit { lit } else { :dark_gray }
      expect cell.style.dim == not is_lit
      expect cell.style.reverse == (row == 1 and seen.is_faulty)
    }
  }
}
