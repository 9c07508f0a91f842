import ./helpers/samples { recall, recall_level, sent_in_order }

with save_folder

test "a first save replaces a later list, even if the file only comes within reach halfway" {
  levels = [recall_level()]
  var autosave = Autosave.open(1, levels)
  var earlier = Save.blank(1, 1)
  earlier.levels[0].sent = sent_in_order(levels[0].solution)
  earlier.levels[0].plan_changed = Clock.now() + 1h
  _ = save_folder.save(earlier, levels, :in_step)

  var attempt = Attempt.new(levels[0])
  attempt.send(recall([]))
  Fs.read.answer_next(:failed(:other))
  autosave.save([attempt], 0)
  expect autosave.failure is none
  expect save_folder.find(1, levels) is :save(save) and save.levels[0].sent == attempt.sent
}
