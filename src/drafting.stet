// Keeps the day's draft up to date with the form, without losing one that someone else wrote.
import time { Date }
import ./day { Day }
import ./draft { Contents }
import ./folder { DraftFile, Folder, OtherDraft }

pub type Drafter {
  // The draft as this form last loaded or saved it, or none if there never was one.
  own: DraftFile?,
  // The files in drafts/ where this form has kept the drafts that someone else wrote.
  pub readonly kept: List<Text> = [],
  // Why the last save failed, if it did. It may still have replaced the file.
  pub readonly failure: Text? = none,
}

pub fn Drafter.new(take loaded: DraftFile?) -> Drafter { Drafter { own: loaded } }

// For after each key. After a failure the planner can go on working, and this tries again.
pub fn Drafter.save_if_edited(edit self, folder: Folder, day: Day, take contents: Contents) {
  if @failure is none and (@holds(contents) or @is_untouched(contents)) { return }
  @save_or_record_failure(folder, day.date, contents)
}

// For when the form ends. This goes by the file, since others may have removed or changed it.
pub fn Drafter.save_unless_in_file(edit self, folder: Folder, day: Day, take contents: Contents) {
  if @failure is none and (@is_untouched(contents) or is_in_file(contents, folder, day)) { return }
  @save_or_record_failure(folder, day.date, contents)
}

// The draft's entries go by name, so it still holds them once they've moved to a changed station.
pub fn Drafter.follow_move(edit self, before: Contents, take moved: Contents) {
  if edit @own is some(file) and file.contents == before { file.contents = moved }
}

pub fn Drafter.holds(self, contents: Contents) -> Bool {
  @own is some(file) and file.contents == contents
}

// A day gets no draft until something is entered in it.
pub fn Drafter.is_untouched(self, contents: Contents) -> Bool {
  @own is none and contents.plan.is_blank()
}

// A draft that can't be read is no more use than one that has gone.
fn is_in_file(contents: Contents, folder: Folder, day: Day) -> Bool {
  found = folder.read_draft(contents.plan.station, day) catch _ { return false }
  found?.contents == contents
}

fn Drafter.save_or_record_failure(edit self, folder: Folder, date: Date, take contents: Contents) {
  source = @save_keeping_other(folder, date, contents) catch e {
    @failure = "{e}"
    return
  }

  @own = DraftFile { source, contents }
  @failure = none
}

// Returns the bytes that it saved.
fn Drafter.save_keeping_other(
  edit self,
  folder: Folder,
  date: Date,
  contents: Contents,
) -> List<u8> {
  // It only replaces the bytes that it has on record as its own, or those that it has kept.
  claim before Folder.save_draft(_, _, _, replaceable) {
    replaceable == old @own?.source
      or (last Drafter.keep(_, _, _, kept) returned _ and replaceable == kept)
  }

  folder.save_draft(contents, date, @own?.source) catch OtherDraft(other) {
    @keep(folder, date, other.source)
    folder.save_draft(contents, date, other.source)
  }
}

fn Drafter.keep(edit self, folder: Folder, date: Date, source: [u8]) {
  claim if succeeds {
    (last Folder.keep_draft(_, kept, _) returned name
        and kept == source
        and @kept == old @kept + [name])
      or (last Folder.has_kept(_, kept, name) returned true and kept == source and @kept.has(name))
  }

  // A save that's being tried again may have got this far already.
  is_retry = @failure is not none
  if is_retry and @kept.last() is some(name) and folder.has_kept(source, name) { return }
  @kept.push(folder.keep_draft(source, date))
}

// The latest save succeeded, and was of these contents.
pub spec fn was_saved(contents: Contents, day: Day) -> Bool {
  last Folder.save_draft(_, saved, date) returned _ and saved == contents and date == day.date
}

// The latest read of the draft gave these contents.
pub spec fn was_read_back(contents: Contents, day: Day) -> Bool {
  last Folder.read_draft(_, _, read_day) returned found
    and read_day == day
    and found?.contents == contents
}
