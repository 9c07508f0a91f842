// The keys that build a filter, and the legend that shows them.
import extra/term_ui as ui
import extra/tui { Run, Style }
import ./app { App }
import ./radio { Condition }
import ./robots { Feature, traits }
import ./warehouse { drive_art, load_art }

const key_style = Style { color: :cyan, bold: true, underline: true }

// A feature's key is its initial, or its number.
pub fn key_for(feature: Feature) -> Char {
  Char(match feature {
    :color(color) => color.name[0]
    :aisle(aisle) => "{aisle}"[0]
    :load(load) => load.name[0]
    :drive(drive) => drive.name[0]
  })
}

pub fn show(edit state: App) {
  for pair in traits.chunks(2) {
    ui.row(() => {
      for values in pair {
        runs = values.flat_map(feature => legend(feature, state.draft.filter))
        ui.styled_text(runs, wraps: false, width: :fixed(40))
      }
    })
  }

  for feature in robots.features {
    if ui.is_pressed(:char(key_for(feature))) { state.cycle(feature) }
  }
}

// A feature lights up while the filter has it: green with + if it's wanted, or else red with -.
fn legend(feature: Feature, filter: [Condition]) -> List<Run> {
  name: Text = match feature {
    :color(color) => color.name
    :aisle(aisle) => "aisle {aisle}"
    :load(load) => "{load.name} {load_art(load)}".trim()
    :drive(drive) => "{drive.name} {drive_art(drive)}"
  }

  if filter.first_where(condition => condition.feature == feature) is some(used) {
    lit = Style { color: if used.is_wanted { :green } else { :red }, reverse: true }
    sign = if used.is_wanted { "+" } else { "-" }
    return [Run { text: " " }, Run { text: sign + name, style: lit }]
  }

  key = "{key_for(feature)}"
  (before, some(after)) = name.cut_text(key) else panic("a name has its key in it")
  [Run { text: "  " + before }, Run { text: key, style: key_style }, Run { text: after }]
}
