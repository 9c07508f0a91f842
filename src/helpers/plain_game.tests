// A slow and obvious model of the game, written from the README and the notes. It keeps broadcasts
// as words, and undoes one by going back to a snapshot. It takes only the puzzles from the game.
import ../levels { Level }
import ./phrasebook { fits, phrases }

pub data Message { is_recall: Bool = true, conditions: List<Text> = [] }

pub fn Message.description(self) -> Text {
  if @conditions.is_empty() { "everyone" } else { @conditions.join(", ") }
}

pub fn Message.order(self) -> Str {
  if @is_recall { "RECALL" } else { "SEND BACK" }
}

// A broadcast, and how things stood just before it was sent.
pub data Snapshot { message: Message, is_first: Bool, sent: List<Message>, gathered: List<Bool> }

pub data Floor {
  level: Level,
  gathered: List<Bool>,  // for each line of the roster
  sent: List<Message> = [],
  snapshots: List<Snapshot> = [],
  best: Int? = none,
  hints: Int = 0,
  changed_on: Int = 0,  // the turn on which a game that saves last changed what's sent
}

fn Floor.new(level: Level) -> Floor { Floor { level, gathered: level.roster.map(_ => false) } }

pub fn Floor.score(self) -> Int { @sent.sum(message => message.conditions.size) }

pub fn Floor.is_won(self) -> Bool { @gathered == @level.roster.map(entry => entry.is_faulty) }

fn Floor.send(edit self, message: Message, is_first: Bool) {
  @snapshots.push(Snapshot { message, is_first, sent: @sent, gathered: @gathered })
  @sent.insert(if is_first { 0 } else { @sent.size }, message)
  for at, entry in @level.roster {
    lowest = @sent.last_where(listed => fits(listed.description(), entry.robot))
    @gathered[at] = lowest is some(obeyed) and obeyed.is_recall
  }

  if @is_won() { @best = min(@score(), @best else @score()) }
}

pub type Page = warehouse | help | scores

pub data PlainGame {
  floors: List<Floor>,
  at: Size,
  cleared: Map<Int, Floor> = Map(),  // how each level stood before x last cleared a list there
  draft: Message = Message {},
  page: Page = :warehouse,
  shows_top: Bool = false,  // of a list that's too long for the radio
  wants_tip: Bool = false,  // in place of the last hint
  is_too_small: Bool = false,
  is_asking: Bool = false,  // whether to quit
  has_quit: Bool = false,
  last_saved: List<Floor>? = none,  // none under --no-save, or if the save is out of reach
  is_not_saved: Bool = false,
  started_blind: Bool = false,  // It began out of reach of its save, and hasn't saved since.
}

pub fn PlainGame.new(levels: [Level], at: Size) -> PlainGame {
  PlainGame { floors: levels.map(level => Floor.new(level)), at }
}

pub fn PlainGame.floor(self) -> read Floor { @floors[@at] }

// Whether Enter would go on to the next level, and not send anything.
pub fn PlainGame.is_finished(self) -> Bool { @floor().is_won() and @draft == Message {} }

// Whether saving would put this window's broadcasts in place of those that are saved.
fn PlainGame.replaces(self, mine: Floor, saved: Floor) -> Bool {
  if @started_blind { mine.changed_on > 0 } else { mine.changed_on > saved.changed_on }
}

pub fn PlainGame.has_something_to_lose(self) -> Bool {
  saved =
    @last_saved else return @floors.any(floor => floor.sent.size > 0 or floor.best is not none)

  for at, floor in @floors {
    if floor.best is some(best) and best < (saved[at].best else best + 1) { return true }
    if not @replaces(floor, saved[at]) { continue }
    is_undone = saved[at].snapshots.any(snapshot => snapshot.sent == floor.sent)
    if floor.sent != saved[at].sent and not is_undone { return true }
  }

  false
}

pub fn PlainGame.resize(edit self, columns: Int, rows: Int) {
  @is_too_small = columns < 80 or rows < 24
  if @is_too_small { @shows_top = false }
}

pub fn PlainGame.press(edit self, key: Char) {
  match key {
    'q' if @is_asking or not @has_something_to_lose() => @has_quit = true
    'q' => {
      @is_asking = true
      if not @is_too_small { @page = :warehouse }
    }
    '\r' | '\x1b' if @is_asking => @is_asking = false
    _ if @is_asking or @is_too_small => {}
    _ if @page is :warehouse => @press_in_warehouse(key)
    '\r' | '\x1b' => @page = :warehouse
    else => {}
  }
}

fn PlainGame.press_in_warehouse(edit self, key: Char) {
  match key {
    '\r' if @is_finished() and @at + 1 == @floors.size => @page = :scores
    '\r' if @is_finished() => @visit(@at + 1)
    'f' if @is_finished() => {}
    '\r' | 'f' => {
      message = replace(edit @draft, Message {})
      @floors[@at].send(message, is_first: key == 'f')
      @shows_top = key == 'f'
    }
    '\t' => if @floor().level.allows_send_back { @draft.is_recall = not @draft.is_recall }
    '\x7f' => _ = @draft.conditions.pop()
    '\x1b' if @draft.conditions.size > 0 => @draft.conditions = []
    '\x1b' => @draft.is_recall = true
    'u' if @floor().sent.is_empty() => if @cleared.swap_remove(@at) is some(before) {
      @floors[@at].sent = before.sent
      @floors[@at].gathered = before.gathered
      @floors[@at].snapshots = before.snapshots
      @draft = Message {}
      @shows_top = before.snapshots[before.snapshots.size - 1].is_first
    }
    'u' => if @floors[@at].snapshots.pop() is some(last) {
      @draft = last.message
      @floors[@at].sent = last.sent
      @floors[@at].gathered = last.gathered
      @shows_top = last.is_first
    }
    'x' => {
      if not @floor().sent.is_empty() { @cleared[@at] = @floor() }
      @floors[@at] = Floor {
        ..Floor.new(@floor().level),
        best: @floor().best,
        hints: @floor().hints,
        changed_on: @floor().changed_on,
      }

      @draft = Message {}
      @wants_tip = true
    }
    'n' => @visit(@at + 1)
    'p' => @visit(@at - 1)
    'h' => if not @floor().is_won() {
      if not @wants_tip or @floor().hints == 0 { @floors[@at].hints += 1 }
      @wants_tip = false
    }
    's' => @page = :scores
    '?' => @page = :help
    else => @press_trait(key)
  }
}

fn PlainGame.visit(edit self, at: Int) {
  if 0 <= at < @floors.size {
    (@at, @draft, @shows_top, @wants_tip) = (at, Message {}, false, false)
  }
}

fn PlainGame.press_trait(edit self, key: Char) {
  phrase = phrases.first_where(known => known.key == key) else panic("{key} isn't a trait's key")
  edit conditions = @draft.conditions
  if conditions.find(phrase.wanted) is some(at) {
    conditions[at] = phrase.unwanted
  } else if conditions.find(phrase.unwanted) is some(at) {
    _ = conditions.remove(at)
  } else {
    conditions.push(phrase.wanted)
  }
}

pub type Trouble = out_of_reach | full_disk

// One seed's save, which all of its windows share.
pub data PlainSave { floors: List<Floor>, at: Size = 0, trouble: Trouble? = none, turn: Int = 0 }

pub fn PlainSave.new(levels: [Level]) -> PlainSave {
  PlainSave { floors: levels.map(level => Floor.new(level)) }
}

pub fn PlainSave.open(edit self) -> PlainGame {
  started_blind = @trouble is some(:out_of_reach)
  found = if started_blind { PlainSave.new(@floors.map(floor => floor.level)) } else { copy self }
  var game = PlainGame {
    floors: found.floors,
    at: found.at,
    last_saved: found.floors,
    started_blind,
  }

  game.save_to(edit self)
  game
}

pub fn PlainGame.press_and_save(edit self, key: Char, edit save: PlainSave) {
  if key == 'q' and (@is_not_saved or save.trouble is some(:out_of_reach)) { @save_to(edit save) }

  before = copy self
  @press(key)
  save.turn += 1000  // This leaves room to count a change as just after another.
  if @floors[before.at].sent != before.floor().sent { @floors[before.at].changed_on = save.turn }
  if @floors != before.floors or @at != before.at { @save_to(edit save) }
}

fn PlainGame.save_to(edit self, edit save: PlainSave) {
  (@last_saved, @is_not_saved) = (none, true)
  if save.trouble is some(:out_of_reach) { return }
  @last_saved = save.floors

  var merged = PlainSave { ..save, at: @at }
  for at, theirs in save.floors {
    is_mine = @replaces(@floors[at], theirs)
    edit mine = @floors[at]
    if is_mine {
      mine.changed_on = max(mine.changed_on, theirs.changed_on + 1)
    }

    merged.floors[at] = Floor {
      ..if is_mine { mine } else { theirs },
      best: [mine.best, theirs.best].filter_map(best => best).min(),
      hints: max(mine.hints, theirs.hints),
    }
  }

  // A save that's the same as before needs no room.
  if save.trouble is some(:full_disk) and merged != save { return }
  save = merged
  (@last_saved, @is_not_saved, @started_blind) = (save.floors, false, false)
}
