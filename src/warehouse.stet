// The picture of the roster: four aisles, one above another, with the robots standing in them.
import extra/tui { Frame, Style }
import ./attempts { Attempt }
import ./campaign { max_per_aisle }
import ./levels { Entry }
import ./radio { Broadcast }
import ./robots { Color, Drive, Load, aisles }

const sign_width = 5
const bay_width = 8
const bay_height = 4

pub const width = sign_width + max_per_aisle * bay_width
pub const height = aisles.size * bay_height

// The picture has its own background, so that its colors show on a light terminal too.
const backdrop: tui.Color = :numbered(233)
const steel: tui.Color = :numbered(250)
const shadow: tui.Color = :numbered(241)
const gathered_rightly: tui.Color = :numbered(22)
const gathered_wrongly: tui.Color = :numbered(52)

table paint(color: Color) -> tui.Color {
  :red    => :numbered(203)
  :yellow => :numbered(220)
  :green  => :numbered(83)
  :blue   => :numbered(75)
}

pub table load_art(load: Load) -> Str {
  :crate => "▓▓▓"
  :drum  => "(≡)"
  :empty => ""
}

pub table drive_art(drive: Drive) -> Str {
  :wheels => "O-O"
  :treads => "═══"
  :legs   => "/ \\"
}

// The robots that `draft` doesn't match are drawn in shadow.
pub fn draw(edit frame: Frame, attempt: Attempt, draft: Broadcast) {
  sign = Style { color: steel, background: backdrop }
  floor = Style { color: shadow, background: backdrop }
  for row in 0..height { frame.put(0, row, " ".repeat(width), floor) }

  for at, aisle in aisles {
    top = at * bay_height
    frame.put(0, top + 1, "aisle", floor)
    frame.put(2, top + 2, "{aisle}", Style { ..sign, bold: true })
    frame.put(0, top + 3, "─".repeat(width), floor)

    entries = attempt.level.roster.filter(entry => entry.robot.aisle == aisle)
    for place, entry in entries {
      spacing = (width - sign_width) / entries.size
      left = sign_width + place * spacing + (spacing - bay_width) / 2
      picture = bay(entry, attempt.is_gathered(entry.robot), draft.matches(entry.robot))
      frame.put_frame(left, top, picture)
    }
  }
}

// Everything that a color shows is also shown by a character, for those who can't see colors.
fn bay(entry: Entry, is_gathered: Bool, is_matched: Bool) -> Frame {
  robot = entry.robot
  tint = if entry.is_faulty { gathered_rightly } else { gathered_wrongly }
  plain = Style { background: if is_gathered { tint } else { backdrop }, dim: not is_matched }
  metal = Style { ..plain, color: if is_matched { steel } else { shadow } }
  body = Style { ..plain, color: if is_matched { paint(robot.color) } else { shadow } }

  var frame = Frame.new((bay_width, bay_height))
  for row in 0..bay_height { frame.put(0, row, " ".repeat(bay_width), plain) }
  frame.put(2, 0, load_art(robot.load), metal)
  frame.put(1, 1, face(entry.is_faulty, is_gathered), Style { ..body, reverse: entry.is_faulty })
  frame.put(2, 2, drive_art(robot.drive), metal)
  frame.put(0, 3, (if is_matched { "━" } else { "─" }).repeat(bay_width), body)
  frame.put((bay_width - robot.color.name.size) / 2, 3, robot.color.name, body)

  if is_gathered {
    mark = if entry.is_faulty { "✓" } else { "✗" }
    frame.put(6, 0, mark, Style { color: steel, background: tint, bold: true })
  }

  frame
}

table face(is_faulty: Bool, is_gathered: Bool) -> Str {
  true  | _     => "[x_x]"
  false | false => "[^_^]"
  false | true  => "[>_<]"
}
