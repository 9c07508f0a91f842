// How a save is written as JSON, and read back.
part proofs/save_format

import json { Json }
import ./levels { Level }
import ./radio { Broadcast, End }
import ./saves { Save, SavedLevel, is_sound }
import ./sent_list { SentList }

// These two are a Save and a SavedLevel as the file has them, with a list's fields laid out flat.
// `format.Flat` would do that too, but then `reads_back` couldn't be proved.
data StoredSave { seed: Int, level_index: Size, levels: List<StoredLevel> }

data StoredLevel {
  plan: List<Broadcast>,
  ends: List<End> = [],  // Saves from before f have none.
  plan_changed: Moment,
  best_plan: List<Broadcast>?,
  hints_taken: Size,
}

StoredSave is Json { is_saved = true }
StoredLevel is Json { omits_defaults = true }

pub fn encode(save: Save) -> Text { json.encode(StoredSave.of(save)) }

// Returns none if the save is damaged.
pub fn decode(contents: [u8], seed: Int, levels: [Level]) -> Save? {
  claim if result is some(save) { save.seed == seed and is_sound(save, levels) }

  stored = json.decode_saved<StoredSave>(contents) catch _ { return none }
  save = try stored.into_save()
  if save.seed == seed and save.can_resume(levels) { save } else { none }
}

fn StoredSave.of(save: Save) -> StoredSave {
  claim stores(result, save)

  levels = save.levels.map(saved => StoredLevel {
    plan: saved.sent.plan,
    ends: saved.sent.ends,
    plan_changed: saved.plan_changed,
    best_plan: saved.best_plan,
    hints_taken: saved.hints_taken,
  })

  StoredSave { seed: save.seed, level_index: save.level_index, levels }
}

fn StoredSave.into_save(take self) -> Save? {
  claim if result is some(save) {
    stores(old self, save)
  } else {
    any level in old @levels { level.ends.size > level.plan.size }
  }

  var levels = List<SavedLevel>()
  for level in take @levels {
    StoredLevel { plan, ends, plan_changed, best_plan, hints_taken } = take level
    sent = try SentList.of(plan, ends)
    levels.push(SavedLevel { sent, plan_changed, best_plan, hints_taken })
  }

  Save { seed: @seed, level_index: @level_index, levels }
}
