// The levels, in order. Each gives the shape of a solution, which the generator fills in at random.
import ./radio { Order }

// The shape of one broadcast: how many features it asks for, and how many it rules out.
pub data Shape { order: Order = :recall, wanted: Size = 0, unwanted: Size = 0 }

pub const max_per_aisle = 6  // as many as fit across the screen

pub data Recipe { title: Text, tip: Text, per_aisle: Size, shapes: List<Shape> }
  where per_aisle <= max_per_aisle

fn recall(wanted: Size = 0, unwanted: Size = 0) -> Shape { Shape { wanted, unwanted } }

fn send_back(wanted: Size = 0, unwanted: Size = 0) -> Shape {
  Shape { order: :send_back, wanted, unwanted }
}

pub const recipes: List<Recipe> = [
  Recipe {
    title: "First call",
    tip: "What do the faulty [x_x] robots share? Press its underlined key, then Enter.",
    per_aisle: 3,
    shapes: [recall(wanted: 1)],
  },
  Recipe {
    title: "Narrow it down",
    tip: "A robot has to meet every condition, so each one narrows the filter.",
    per_aisle: 4,
    shapes: [recall(wanted: 2)],
  },
  Recipe {
    title: "Anything but",
    tip: "Press a key twice to rule its trait out, as in \"outside aisle 4\".",
    per_aisle: 4,
    shapes: [recall(wanted: 1, unwanted: 1)],
  },
  Recipe {
    title: "Fine print",
    tip: "One broadcast will do. See what the faulty robots never have.",
    per_aisle: 5,
    shapes: [recall(wanted: 1, unwanted: 2)],
  },
  Recipe {
    title: "Second call",
    tip: "Two faults, so two broadcasts. A gathered robot stays gathered.",
    per_aisle: 4,
    shapes: [recall(wanted: 1), recall(wanted: 2)],
  },
  Recipe {
    title: "Crossed wires",
    tip: "It does no harm if two broadcasts match the same robot.",
    per_aisle: 5,
    shapes: [recall(wanted: 1, unwanted: 1), recall(wanted: 2)],
  },
  Recipe {
    title: "Bad batches",
    tip: "Take the biggest group first, and see who is left.",
    per_aisle: 6,
    shapes: [recall(wanted: 1), recall(wanted: 2), recall(wanted: 2)],
  },
  Recipe {
    title: "As you were",
    tip: "New: Tab switches to SEND BACK. Recall too many, then return some.",
    per_aisle: 5,
    shapes: [recall(wanted: 1), send_back(wanted: 2)],
  },
  Recipe {
    title: "False alarm",
    tip: "One broadcast can send back the strays from several recalls.",
    per_aisle: 5,
    shapes: [recall(wanted: 1), recall(wanted: 1), send_back(wanted: 1, unwanted: 1)],
  },
  Recipe {
    title: "Wide net",
    tip: "Cast a wide net, and then study the healthy robots in it.",
    per_aisle: 6,
    shapes: [recall(unwanted: 1), send_back(wanted: 2), send_back(wanted: 2)],
  },
  Recipe {
    title: "Second thoughts",
    tip: "A broadcast overrules those above it, so you can recall a robot again.",
    per_aisle: 6,
    shapes: [
      recall(unwanted: 1),
      send_back(wanted: 1, unwanted: 1),
      recall(wanted: 2),
      send_back(wanted: 1),
    ],
  },
  Recipe {
    title: "Total recall",
    tip: "Work backward: which broadcast could safely go out last? f puts one first.",
    per_aisle: 6,
    shapes: [
      recall(wanted: 1),
      recall(wanted: 1, unwanted: 1),
      send_back(wanted: 2),
      recall(wanted: 2),
    ],
  },
]
