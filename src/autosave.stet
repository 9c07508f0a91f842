// Keeps one window's game saved, and knows when it isn't.
import ./attempts { Attempt }
import ./levels { Level }
import ./merging { dated_after, loses_nothing, merge, record }
import ./progress { has_progress_of, lacks_progress }
import ./save_folder { Found }
import ./saves { Save, holds }

pub type Autosave {
  mine: Save,     // this window's game, as of the last try
  on_disk: Save,  // what the file held when it was last seen, or a blank if it's gone or damaged
  // Until the window has read or written its save, its dates can't be compared with those in it.
  has_reached_save: Bool,
  // The folder may be gone for good, so on_disk then only serves to date changes.
  pub readonly is_out_of_reach: Bool = false,
  pub readonly failure: Text? = none,  // why the last try didn't work
}

pub fn Autosave.new(opened: Save, was_found: Bool) -> Autosave {
  Autosave { mine: opened, on_disk: opened, has_reached_save: was_found }
}

pub fn Autosave.save_if_changed(edit self, attempts: [Attempt], level_index: Size) {
  claim has_tried(self, attempts)
  claim if not has_tried(old self, attempts) { Autosave.save called }

  if not @mine.is_of(attempts, level_index) { @save(attempts, level_index) }
}

// Each try saves the whole game, so one that works catches up on any that didn't.
pub fn Autosave.save(edit self, attempts: [Attempt], level_index: Size) {
  claim has_tried(self, attempts)

  // The warning goes only when this game has been written.
  claim if @failure is none {
    any save_folder.save(written, _, _) returned _ { written == @mine }
  }

  levels = attempts.map(attempt => attempt.level)
  @look_at_disk(levels)
  record(edit @mine, attempts, level_index, Clock.now(), @on_disk)

  // So that q knows what's missing from a save that can be read, but not written.
  if not @has_reached_save { @mine = dated_after(@mine, @on_disk) }

  @failure = none
  {
    @on_disk = save_folder.save(@mine, levels, overrules: not @has_reached_save)
    (@has_reached_save, @is_out_of_reach) = (true, false)
    save_folder.make_latest(@mine.seed)
  } catch e {
    @failure = "{e}"
  }
}

// The file may have gone or been damaged since the last change, so this looks first. If it still
// has everything, it's left alone, along with the level that another window may have moved to.
pub fn Autosave.save_before_quitting(edit self, attempts: [Attempt], level_index: Size) {
  claim has_tried(self, attempts)

  // It skips saving only if there's no warning, and what it has just found has everything.
  claim if Autosave.save never called {
    @failure is none and last save_folder.find returned found and has_everything(found, @mine)
  }

  @look_at_disk(attempts.map(attempt => attempt.level))
  is_saved = @failure is none
    and not @is_out_of_reach
    and @mine.is_of(attempts, level_index)
    and merge(@on_disk, @mine).levels == @on_disk.levels
  if not is_saved { @save(attempts, level_index) }
}

pub fn Autosave.has_unsaved_progress(self) -> Bool { lacks_progress(@on_disk, @mine) }

// The last try was to save these levels' broadcasts, bests and hints.
pub spec fn has_tried(autosave: Autosave, attempts: [Attempt]) -> Bool {
  holds(autosave.mine, attempts)
}

// The file had these levels' broadcasts and bests when it was last seen.
pub spec fn has_saved(autosave: Autosave, attempts: [Attempt]) -> Bool {
  has_tried(autosave, attempts) and has_progress_of(autosave.on_disk, autosave.mine)
}

spec fn has_everything(found: Found, mine: Save) -> Bool {
  match found {
    :save(save) => loses_nothing(mine, save)
    :no_save | :damaged(_) => loses_nothing(mine, Save.blank(mine.seed, mine.levels.size))
    :no_folder => false
  }
}

fn Autosave.look_at_disk(edit self, levels: [Level]) {
  found = save_folder.find(@mine.seed, levels)
  @is_out_of_reach = found is :no_folder
  match found {
    :save(save) => @on_disk = save
    :no_save | :damaged(_) => @on_disk = Save.blank(@mine.seed, levels.size)
    :no_folder => {}
  }
}
