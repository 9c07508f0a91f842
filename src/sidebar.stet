// The panel beside the warehouse: who has been gathered, and the broadcasts that are out.
import extra/term_ui as ui
import extra/tui { Run, Style }
import ./attempts { Attempt }
import ./radio { Order }
import ./words { filter_text, order_text }

pub table order_style(order: Order) -> Style {
  :recall    => Style { color: :cyan, bold: true }
  :send_back => Style { color: :magenta, bold: true }
}

pub fn show(attempt: Attempt) {
  ui.panel("Radio", width: :fill, padding: (1, 0), () => {
    tally(attempt)
    ui.separator()
    if attempt.sent.is_empty() { ui.label("No broadcasts yet.", style: Style { dim: true }) }
    plan = attempt.sent.plan
    ui.scroll_list("plan", plan.size, follows_end: true, takes_focus: false, at => {
      broadcast_line(at, plan[at].order, filter_text(plan[at].filter))
    })

    if ui.is_pressed(:up) { ui.scroll_by("plan", -1) }
    if ui.is_pressed(:down) { ui.scroll_by("plan", 1) }
    scroll_to_change(attempt)
  })
}

// Every change of the list changes its size, so this scrolls once, and the arrows work afterward.
fn scroll_to_change(attempt: Attempt) {
  size = attempt.sent.plan.size
  if ui.has_changed("size", "{size}") and size > 0 {
    ui.scroll_to("plan", if attempt.changed_end is :top { 0 } else { size - 1 })
  }
}

fn tally(attempt: Attempt) {
  roster = attempt.level.roster
  faulty = roster.count(entry => entry.is_faulty)
  rightly = roster.count(entry => entry.is_faulty and attempt.is_gathered(entry.robot))
  wrongly = roster.count(entry => not entry.is_faulty and attempt.is_gathered(entry.robot))
  ui.label("✓ {rightly} of {faulty} faulty", style: Style {
    color: if rightly == faulty { :green } else { :usual },
  })

  ui.label(
    "✗ {wrongly} healthy taken",
    style: if wrongly > 0 { Style { color: :red, bold: true } } else { Style { dim: true } },
  )
}

fn broadcast_line(index: Size, order: Order, filter: Str) {
  ui.row(gap: 1, () => {
    ui.label("{index + 1}", style: Style { dim: true })
    runs = [Run { text: order_text(order), style: order_style(order) }, Run { text: " " + filter }]
    ui.styled_text(runs, width: :fill)
  })
}
