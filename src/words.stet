// Conditions and broadcasts, as the radio says them.
import ./radio { Condition, Order }
import ./robots { Load }

pub table order_text(order: Order) -> Str {
  :recall    => "RECALL"
  :send_back => "SEND BACK"
}

table load_text(load: Load, is_wanted: Bool) -> Str {
  :crate | true  => "carrying a crate"
  :crate | false => "without a crate"
  :drum  | true  => "carrying a drum"
  :drum  | false => "without a drum"
  :empty | true  => "empty-handed"
  :empty | false => "carrying something"
}

pub fn condition_text(condition: Condition) -> Text {
  negation = if condition.is_wanted { "" } else { "not " }
  match condition.feature {
    :color(color) => "{negation}{color.name}"
    :aisle(aisle) => if condition.is_wanted { "in aisle {aisle}" } else { "outside aisle {aisle}" }
    :load(load) => load_text(load, condition.is_wanted)
    :drive(drive) => "{negation}on {drive.name}"
  }
}

pub fn filter_text(filter: [Condition]) -> Text {
  if filter.is_empty() { return "everyone" }
  filter.map(condition => condition_text(condition)).join(", ")
}

test "no two conditions sound alike" (a: Condition, b: Condition) {
  expect (condition_text(a) == condition_text(b)) == (a == b)
}
