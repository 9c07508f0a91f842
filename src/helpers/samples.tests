// Small hand-made levels, and short ways to write broadcasts, for the other tests.
import ../levels { Level }
import ../radio { Broadcast, Condition }
import ../robots { Feature, Robot }
import ../sent_list { SentList }

pub fn has(feature: Feature) -> Condition { Condition { feature } }
pub fn lacks(feature: Feature) -> Condition { Condition { feature, is_wanted: false } }
pub fn recall(filter: [Condition]) -> Broadcast { Broadcast { order: :recall, filter } }
pub fn send_back(filter: [Condition]) -> Broadcast { Broadcast { order: :send_back, filter } }

// The list that sending these to the bottom, one after another, leaves.
pub fn sent_in_order(plan: [Broadcast]) -> SentList {
  var sent = SentList.new()
  for broadcast in plan { sent.add(broadcast, :bottom) }
  sent
}

pub const crew: List<Robot> = [
  Robot { color: :yellow, aisle: 1, load: :crate, drive: :wheels },
  Robot { color: :red, aisle: 1, load: :crate, drive: :legs },
  Robot { color: :yellow, aisle: 2, load: :crate, drive: :legs },
  Robot { color: :yellow, aisle: 3, load: :drum, drive: :treads },
  Robot { color: :blue, aisle: 3, load: :empty, drive: :wheels },
  Robot { color: :yellow, aisle: 4, load: :crate, drive: :treads },
]

// The first and third of the crew are faulty.
pub fn recall_level() -> Level {
  Level.new(crew, [recall([has(:color(:yellow)), has(:load(:crate)), lacks(:aisle(4))])])
}

// The first, third and fourth of the crew are faulty.
pub fn send_back_level() -> Level {
  Level.new(crew, [recall([has(:color(:yellow))]), send_back([has(:aisle(4))])])
}

pub fn sample_levels() -> List<Level> { [recall_level(), send_back_level()] }

// The keys that win level 2 of seed 1 with three conditions, which is one over par.
pub const win_over_par = "4wbb\r"
