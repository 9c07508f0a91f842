// A slow and obvious model of the game, written from the README and the notes. It keeps broadcasts
// as words, and undoes one by going back to a snapshot. It takes only the puzzles from the game.
import ./levels { Level }
import ./phrasebook { fits, phrases }

pub data Message { is_recall: Bool = true, conditions: List<Text> = [] }

pub fn Message.description(self) -> Text {
  if @conditions.is_empty() { "everyone" } else { @conditions.join(", ") }
}

pub fn Message.order(self) -> Str {
  if @is_recall { "RECALL" } else { "SEND BACK" }
}

pub data Floor {
  level: Level,
  gathered: List<Bool>,  // for each line of the roster
  sent: List<Message> = [],
  snapshots: List<List<Bool>> = [],  // who was gathered before each broadcast
  best: Int? = none,
  hints: Int = 0,
}

fn Floor.new(level: Level) -> Floor { Floor { level, gathered: level.roster.map(_ => false) } }

pub fn Floor.score(self) -> Int { @sent.sum(message => message.conditions.size) }

pub fn Floor.is_won(self) -> Bool { @gathered == @level.roster.map(entry => entry.is_faulty) }

fn Floor.send(edit self, message: Message) {
  @sent.push(message)
  @snapshots.push(@gathered)
  for at, entry in @level.roster {
    if fits(message.description(), entry.robot) { @gathered[at] = message.is_recall }
  }

  if @is_won() { @best = min(@score(), @best else @score()) }
}

pub data PlainGame { floors: List<Floor>, at: Size, draft: Message = Message {} }

pub fn PlainGame.new(levels: [Level], at: Size) -> PlainGame {
  PlainGame { floors: levels.map(level => Floor.new(level)), at }
}

pub fn PlainGame.floor(self) -> read Floor { @floors[@at] }

// Whether Enter would go on to the next level, and not send anything.
pub fn PlainGame.is_finished(self) -> Bool { @floor().is_won() and @draft == Message {} }

// The model has no dialogs, so don't give it a key that opens one.
pub fn PlainGame.press(edit self, key: Char) {
  match key {
    '\r' if @is_finished() => @visit(@at + 1)
    '\r' => {
      message = replace(edit @draft, Message {})
      @floors[@at].send(message)
    }
    '\t' => if @floor().level.allows_send_back { @draft.is_recall = not @draft.is_recall }
    '\x7f' => _ = @draft.conditions.pop()
    '\x1b' => @draft = Message {}
    'u' => if @floors[@at].sent.pop() is some(last) {
      @draft = last
      @floors[@at].gathered = @floors[@at].snapshots.pop() else panic("there's no snapshot")
    }
    'x' => {
      @floors[@at] = Floor {
        ..Floor.new(@floor().level),
        best: @floor().best,
        hints: @floor().hints,
      }

      @draft = Message {}
    }
    'n' => @visit(@at + 1)
    'p' => @visit(@at - 1)
    'h' => if not @floor().is_won() { @floors[@at].hints += 1 }
    else => @press_trait(key)
  }
}

fn PlainGame.visit(edit self, at: Int) {
  if 0 <= at < @floors.size { (@at, @draft) = (at, Message {}) }
}

fn PlainGame.press_trait(edit self, key: Char) {
  phrase = phrases.first_where(known => known.key == key) else panic("{key} isn't a trait's key")
  edit conditions = @draft.conditions
  if conditions.find(phrase.wanted) is some(at) {
    conditions[at] = phrase.unwanted
  } else if conditions.find(phrase.unwanted) is some(at) {
    _ = conditions.remove(at)
  } else {
    conditions.push(phrase.wanted)
  }
}
