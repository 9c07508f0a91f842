// Keeps one window's game saved, and knows when it isn't.
//
// A window's state has two parts, and any of the four pairs can occur.
//
// Its `footing` decides what saving does.
//   blind         It found no save to open, and hasn't written one yet, so its dates can't be
//                 compared with a save's. Each list that it has changed replaces the saved one.
//   in_step       It has opened or written its save, and stays in step from then on. In each level,
//                 the list with the later date is kept.
//
// Its `disk` is what it found when it last looked or wrote, and decides what q does.
//   in_reach      q saves, unless the file has everything and there's no warning. It asks if the
//                 file then still lacks a broadcast or a best.
//   out_of_reach  The folder may be gone for good, so nothing counts as saved. q tries to save, and
//                 if the folder is still out of reach, asks about any broadcast or best.
//
// Under --no-save there's no Autosave. Nothing is written, and q asks about any broadcast or best.
import ./attempts { Attempt }
import ./levels { Level }
import ./merging { Footing, dated_after, loses_nothing, merge, record }
import ./progress { has_no_progress, has_progress, has_progress_of, lacks_progress }
import ./save_folder { Found }
import ./saves { Save, holds, is_sound }

type DiskState =
  | in_reach(Save)              // what the file holds, or a blank if it's gone or damaged
  | out_of_reach(List<Moment>)  // the dates that its lists last had, for changes to come after

pub type Autosave {
  pub readonly mine: Save,  // this window's game, as of the last try
  footing: Footing,
  disk: DiskState,
  pub readonly failure: Text? = none,  // why the last try didn't work, which shows the warning
}

// Opens a seed's save, or a blank if there's none to be found. Fails if it's damaged.
pub fn Autosave.open(seed: Int, levels: [Level]) -> Autosave {
  require not levels.is_empty()
  claim if succeeds { result.mine.seed == seed and is_sound(result.mine, levels) }

  blank = Save.blank(seed, levels.size)
  match save_folder.find(seed, levels) {
    :save(save) => Autosave { mine: save, footing: :in_step, disk: :in_reach(save) }
    :no_save => Autosave { mine: blank, footing: :blind, disk: :in_reach(blank) }
    :no_folder => Autosave { mine: blank, footing: :blind, disk: :out_of_reach(blank.dates()) }
    :damaged(damaged) => fail damaged
  }
}

pub fn Autosave.save_if_changed(edit self, attempts: [Attempt], level_index: Size) {
  claim has_tried(self, attempts)
  claim if not has_tried(old self, attempts) { Autosave.save called }

  if not @mine.is_of(attempts, level_index) { @save(attempts, level_index) }
}

// Each try saves the whole game, so one that works catches up on any that didn't.
pub fn Autosave.save(edit self, attempts: [Attempt], level_index: Size) {
  claim has_tried(self, attempts)

  // The warning goes only when this game has been written.
  claim if @failure is none {
    any save_folder.save(written, _, _) returned _ { written == @mine }
  }

  levels = attempts.map(attempt => attempt.level)
  @look_at_disk(levels)
  saved_dates = @disk.dates()
  record(edit @mine, attempts, level_index, Clock.now(), saved_dates)

  // A blind window's lists are dated after the saved ones twice. This one is for q, which has to
  // know what's missing from a file that can be read but not written. `merge_into` does it again
  // under the file's lock, since the file may have changed or come within reach after that look.
  if @footing is :blind { @mine = dated_after(@mine, saved_dates) }

  @failure = none
  {
    @disk = :in_reach(save_folder.save(@mine, levels, @footing))
    @footing = :in_step
    save_folder.make_latest(@mine.seed)
  } catch e {
    @failure = "{e}"
  }
}

// The file may have gone or been damaged since the last change, so this looks first. If it still
// has everything, it's left alone, along with the level that another window may have moved to.
pub fn Autosave.save_before_quitting(edit self, attempts: [Attempt], level_index: Size) {
  claim has_tried(self, attempts)

  // It skips saving only if there's no warning, and what it has just found has everything.
  claim if Autosave.save never called {
    @failure is none and last save_folder.find returned found and has_everything(found, @mine)
  }

  @look_at_disk(attempts.map(attempt => attempt.level))
  is_saved = @failure is none
    and @mine.is_of(attempts, level_index)
    and @disk is :in_reach(saved)
    and merge(saved, @mine).levels == saved.levels
  if not is_saved { @save(attempts, level_index) }
}

// Whether q has to ask, once it has tried to save.
pub fn Autosave.has_unsaved_progress(self, attempts: [Attempt]) -> Bool {
  match @disk {
    :in_reach(saved) => lacks_progress(saved, @mine)
    :out_of_reach(_) => has_progress(attempts)
  }
}

fn Autosave.look_at_disk(edit self, levels: [Level]) {
  @disk = match save_folder.find(@mine.seed, levels) {
    :save(save) => :in_reach(save)
    :no_save | :damaged(_) => :in_reach(Save.blank(@mine.seed, levels.size))
    :no_folder => :out_of_reach(@disk.dates())
  }
}

fn DiskState.dates(self) -> List<Moment> {
  match self {
    :in_reach(saved) => saved.dates()
    :out_of_reach(dates) => dates
  }
}

// The last try was to save these levels' broadcasts, bests and hints.
pub spec fn has_tried(autosave: Autosave, attempts: [Attempt]) -> Bool {
  holds(autosave.mine, attempts)
}

// The file had these levels' broadcasts and bests when it was last seen. If it's out of reach,
// there are none.
pub spec fn has_saved(autosave: Autosave, attempts: [Attempt]) -> Bool {
  match autosave.disk {
    :in_reach(saved) => has_tried(autosave, attempts) and has_progress_of(saved, autosave.mine)
    :out_of_reach(_) => has_no_progress(attempts)
  }
}

spec fn has_everything(found: Found, mine: Save) -> Bool {
  match found {
    :save(save) => loses_nothing(mine, save)
    :no_save | :damaged(_) => loses_nothing(mine, Save.blank(mine.seed, mine.levels.size))
    :no_folder => false
  }
}
