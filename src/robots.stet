// The robots, and the features that a broadcast can describe them by.

pub type Color = red | yellow | green | blue
pub type Aisle = Int where 1 <= it <= 4
pub type Load = crate | drum | empty
pub type Drive = wheels | treads | legs

pub data Robot { color: Color, aisle: Aisle, load: Load, drive: Drive }

// One value of one trait.
pub type Feature = color(Color) | aisle(Aisle) | load(Load) | drive(Drive)

pub const aisles: List<Aisle> = [1, 2, 3, 4]

// The values of each of the four traits.
pub const traits: List<List<Feature>> = [
  Color.all.map(color => Feature.color(color)),
  aisles.map(aisle => Feature.aisle(aisle)),
  Load.all.map(load => Feature.load(load)),
  Drive.all.map(drive => Feature.drive(drive)),
]

pub const features: List<Feature> = traits.flat_map(values => copy values)

pub fn Robot.has(self, feature: Feature) -> Bool {
  match feature {
    :color(color) => @color == color
    :aisle(aisle) => @aisle == aisle
    :load(load) => @load == load
    :drive(drive) => @drive == drive
  }
}

test "a robot has exactly one value of each trait" (robot: Robot) {
  for values in traits { expect values.count(feature => robot.has(feature)) == 1 }
}

test "every feature is listed once" (feature: Feature) {
  expect features.count(listed => listed == feature) == 1
}
