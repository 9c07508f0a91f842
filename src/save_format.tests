import ./attempts { Attempt }
import ./helpers/samples {
  has, lacks, recall, recall_level, sample_levels, send_back, sent_in_order,
}
import ./merging { record }

// The first level is won and restarted, and the second has a broadcast of each kind out.
const sample_text = `{"seed":-7,"level_index":1,"levels":[`
  + `{"plan":[],"plan_changed":"2027-01-09T10:00:00.000001Z","best_plan":[{"order":"recall",`
  + `"filter":[{"feature":{"color":"yellow"},"is_wanted":true},`
  + `{"feature":{"load":"crate"},"is_wanted":true},`
  + `{"feature":{"aisle":4},"is_wanted":false}]}],"hints_taken":2},`
  + `{"plan":[{"order":"recall","filter":[]},{"order":"send_back",`
  + `"filter":[{"feature":{"drive":"legs"},"is_wanted":true}]}],`
  + `"plan_changed":"2027-01-09T10:05:00.000Z","hints_taken":0}]}`

fn decode_sample(contents: [u8]) -> Save? { decode(contents, -7, sample_levels()) }

fn sample_save() -> Save {
  decode_sample(sample_text) else panic("the sample is damaged")
}

test "a save gives back each level's broadcasts, best and hints" {
  save = sample_save()
  some([first, second]) = save.resume(sample_levels()) else panic("it doesn't fit")
  expect first.sent.is_empty() and first.best() == 3 and first.hints_taken == 2
  expect second.sent.plan == [recall([]), send_back([has(:drive(:legs))])] and second.best() is none
  expect save.level_index == 1 and encode(save) == sample_text
}

test "any broadcasts and hints read back" (plan: List<Broadcast>, hints_taken: Size) {
  var save = Save.blank(-7, 2)
  save.levels[1] = SavedLevel { ..save.levels[1], sent: sent_in_order(plan), hints_taken }
  expect decode_sample(encode(save)) == save
}

test "undo takes the bottom broadcast from a save that has no ends, as older ones don't" {
  var attempts = sample_save().resume(sample_levels()) else panic("it doesn't fit")
  expect attempts[1].undo() == send_back([has(:drive(:legs))])
  expect attempts[1].undo() == recall([]) and attempts[1].undo() is none
}

test "undo goes back in the same order after a save" (sends: List<(Broadcast, End)>) {
  var attempts = sample_levels().map(level => Attempt.new(level))
  for (broadcast, end) in sends { attempts[1].send(broadcast, end) }

  var save = Save.blank(-7, 2)
  record(edit save, attempts, 1, Moment.from_seconds(1), save.dates())
  read_back = decode_sample(encode(save)) else panic("it's damaged")
  var resumed = read_back.resume(sample_levels()) else panic("it doesn't fit")
  for _, (broadcast, _) in reverse sends { expect resumed[1].undo() == broadcast }
}

test "a save that's cut anywhere is damaged" {
  for size in 0..sample_text.size { expect decode_sample(sample_text.bytes[..size]) is none }
}

test "a save that doesn't fit its levels is damaged" {
  // These gather just the faulty robots, but the first level doesn't allow sending back.
  sends_back = recall_level().solution + [send_back([has(:color(:blue))])]
  var save = sample_save()
  match each(0..8) {
    0 => save.levels[0].best_plan = [recall([has(:color(:yellow)), lacks(:aisle(4))])]
    1 => save.levels[1].best_plan = List<Broadcast>()
    2 => save.levels[0].best_plan = sends_back
    3 => save.levels[0].sent = sent_in_order(sends_back)
    4 => save.level_index = 2
    5 => save.levels.push(save.levels[1])
    6 => save = Save.blank(-7, 1)
    else => save.seed = 7
  }

  expect decode_sample(encode(save)) is none
}

test "a save that has more ends than broadcasts is damaged" {
  (ends, is_damaged) = each((`"top","bottom"`, false), (`"top","bottom","top"`, true))
  date = `"plan_changed":"2027-01-09T10:05`
  contents = sample_text.replace(date, `"ends":[` + ends + "]," + date)
  expect (decode_sample(contents) is none) == is_damaged
}

test "whichever byte of a save changes, any best that it still has wins its level" {
  for at in 0..sample_text.size {
    for byte in "0123-x\"".bytes {
      var contents = copy sample_text.bytes
      contents[at] = byte
      save = decode_sample(contents) else continue
      expect save.levels[0].best_plan == recall_level().solution
      expect save.levels[1].best_plan is none
    }
  }
}
