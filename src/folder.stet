// A station's folder, and the files in it.
import error
import io
import json
import time { Date }
import ./balance
import ./day { Day }
import ./declaration
import ./draft
import ./plan { Plan }
import ./station { Station }

pub data Folder { path: Path }

// Keeps a second form from overwriting this one's entries, until the result is dropped.
pub fn Folder.lock(self) -> io.Lock {
  io.lock("{@path}/", 0s) catch io.Error { reason: :busy, .. } {
    fail error.other("this station's form is already open somewhere else")
  }
}

pub fn Folder.read_station(self) -> Station {
  Station.from_json(io.read("{@path}/station.json")) catch json.Error(e) {
    fail error.other("station.json: {e}")
  }
}

pub fn Folder.read_draft(self, station: Station, day: Day) -> Plan? {
  source = io.read("{@path}/drafts/{day.date}.json") catch io.Error { reason: :missing, .. } {
    return none
  }

  draft.decode(source, station, day.hours.size) catch e {
    fail error.other("drafts/{day.date}.json: {e}")
  }
}

pub fn Folder.save_draft(self, plan: Plan, date: Date) {
  io.make_folders("{@path}/drafts")
  io.save("{@path}/drafts/{date}.json", draft.encode(plan))
}

fn Folder.declaration_path(self, date: Date) -> Path { "{@path}/declarations/{date}.json" }

pub fn Folder.read_declaration(self, date: Date) -> List<u8>? {
  io.read(@declaration_path(date)) catch io.Error { reason: :missing, .. } { return none }
}

pub fn Folder.save_declaration(self, plan: Plan, day: Day) {
  // Nothing is ever declared that the station can't deliver.
  proved require balance.can_be_kept(plan)

  claim before io.save(_, text, durable) {
    declaration.is_document_for(text, plan, day) and durable
  }

  claim if succeeds { io.save returned _ }
  claim never uses files except [io.make_folders, io.save]

  io.make_folders("{@path}/declarations")
  io.save(@declaration_path(day.date), declaration.encode(plan, day))
}
