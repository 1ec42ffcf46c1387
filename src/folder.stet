// A station's folder, and the files in it.
import error
import io
import json
import time { Date }
import ./balance
import ./day { Day }
import ./declaration
import ./draft { Contents }
import ./plan { Plan }
import ./station { Station }

// How long a save waits for another form's, which it can meet once the folder has been replaced.
const time_for_other_form = 2s

pub data Folder { path: Path }

// Keeps a second form from overwriting this one's entries, until the result is dropped.
pub fn Folder.lock(self) -> io.Lock {
  io.lock("{@path}/", 0s) catch io.Error { reason: :busy, .. } {
    fail error.other("this station's form is already open somewhere else")
  }
}

pub fn Folder.read_station(self) -> Station {
  Station.from_json(io.read("{@path}/station.json")) catch json.Error(e) {
    fail error.other("station.json: {e}")
  }
}

fn Folder.draft_path(self, date: Date) -> Path { "{@path}/drafts/{date}.json" }

pub data DraftFile { source: List<u8>, contents: Contents }

pub fn Folder.read_draft(self, station: Station, day: Day) -> DraftFile? {
  source = io.read(@draft_path(day.date)) catch io.Error { reason: :missing, .. } { return none }

  contents = draft.decode(source, station, day.hours.size) catch e {
    fail error.other("drafts/{day.date}.json: {e}")
  }

  DraftFile { source, contents }
}

pub data OtherDraft { source: List<u8> }

OtherDraft is Shown {
  fn text(self) -> LogLine { "someone else is changing it" }
}

// Returns the bytes that it saved. Fails with OtherDraft if the file holds anything but those, or
// what's `replaceable`.
pub fn Folder.save_draft(self, contents: Contents, date: Date, replaceable: [u8]?) -> List<u8> {
  text = draft.encode(contents).into_bytes()
  io.make_folders("{@path}/drafts")
  io.update(@draft_path(date), wait: time_for_other_form, found => {
    claim succeeds == (found is none or found == replaceable or found == text)

    if found is some(source) and source != replaceable and source != text {
      fail OtherDraft { source }
    }

    text
  })

  text
}

// Saves this beside the day's draft, and returns the unused name that it was given.
pub fn Folder.keep_draft(self, source: [u8], date: Date) -> Text {
  claim if succeeds { last io.save_new(_, saved, _) returned _ and saved == source }
  claim never uses files except [io.save_new]

  var number = 0
  loop {
    number += 1
    name = "{date}.kept-{number}.json"
    io.save_new(
      "{@path}/drafts/{name}",
      source,
      time_for_other_form,
    ) catch io.Error { reason: :exists, .. } {
      continue
    }

    return name
  }
}

pub fn Folder.has_kept(self, source: [u8], name: Str) -> Bool {
  kept = io.read("{@path}/drafts/{name}") catch io.Error { reason: :missing, .. } { return false }
  kept == source
}

fn Folder.declaration_path(self, date: Date) -> Path { "{@path}/declarations/{date}.json" }

pub fn Folder.read_declaration(self, date: Date) -> List<u8>? {
  io.read(@declaration_path(date)) catch io.Error { reason: :missing, .. } { return none }
}

pub fn Folder.is_planned(self, date: Date) -> Bool {
  io.exists(@draft_path(date)) or io.exists(@declaration_path(date))
}

// Returns the bytes that it saved.
pub fn Folder.save_declaration(self, plan: Plan, day: Day) -> List<u8> {
  // Nothing is ever declared that the station can't deliver.
  proved require balance.can_be_kept(plan)

  claim before io.save(_, text, durable) {
    declaration.is_document_for(text, plan, day) and durable
  }

  claim if succeeds { io.save returned _ }
  claim never uses files except [io.make_folders, io.save]

  io.make_folders("{@path}/declarations")
  text = declaration.encode(plan, day).into_bytes()
  io.save(@declaration_path(day.date), text)
  text
}
