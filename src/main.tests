// These tests run the real main on a simulated machine, and type into its terminal.
import io
import json
import random
import extra/tui
import server/scenarios {
  HostProcess, becomes_true, main_host, read_file, run_command, start_command, write_file,
}
import ./keys {
  application_down, backspace, ctrl_c, ctrl_h, ctrl_l, ctrl_z, down, end, enter, escape,
  keypad_enter, line_feed, page_down, right, tab, water,
}
import ./plan { Plan }
import ./samples {
  declaration_file, draft_file, draft_of, example_plan, example_station, moment_of, station_file,
}
import ./station { Station }

const arguments = "pass --date 2027-01-09"
const flowing_water = water(1_500_000, inflows: (9000, -2000))

// The scene begins a minute before the day that's planned.
fn at_station(scene: fn()) {
  scenarios.run(main, autostart: false, files: [(station_file, example_station)], () => {
    scenarios.move_clock(moment_of("2027-01-08T23:59:00+01:00") - Clock.now())
    scene()
  })
}

fn screen(process: HostProcess) -> Text {
  var pane = tui.Pane.new(80, 24, 0)
  _ = pane.push(process.terminal_output().bytes)
  pane.frame(0).text()
}

// Types the keys, and waits for the screen to show the text.
fn press(process: HostProcess, keys: Str, expected: Str) {
  process.type_text(keys)
  _ = becomes_true(5s, () => screen(process).contains(expected))
  expect screen(process).contains(expected)
}

fn open_form(command_line: Str = arguments) -> HostProcess {
  process = start_command(command_line, has_terminal: true)
  press(process, "", "Steinbock Pass")
  process
}

fn quit(process: HostProcess) {
  process.type_text("q")
  expect process.wait_for_exit(5s) == 0
}

fn refusal() -> Text {
  outcome = run_command(arguments)
  expect outcome.exit_code == 1
  outcome.stderr
}

// These enter `plan_that_pumps(100)`.
const keys_to_pump = "{water(700_000)}100{enter}"

fn plan_that_pumps(mw: Int) -> Plan {
  var plan = example_plan([(0, :pump, mw, 0, 1)])
  plan.set(:level(:upper), 700_000)
  plan
}

// # Starting and stopping

test "it says what keeps it from starting" with scenarios {
  at_station(() => {
    expect refusal().contains("can't use the terminal")
    write_file(station_file, example_station.replace("Zurich", "Zermatt"))
    expect refusal().contains("there's no time zone")
    write_file(station_file, example_station.replace("540", "0"))
    expect refusal().contains("machines[0].pump.m3_per_mwh")
    expect run_command("nowhere").stderr.contains("no such file or folder")
    expect run_command("pass --date 2027-02-30").exit_code == 2
  })
}

test "a second form for the station is kept out while the first is open" with scenarios {
  at_station(() => {
    first = open_form()
    expect refusal() == "day-declaration: this station's form is already open somewhere else\n"
    press(first, flowing_water, "Every promise can be kept")
    quit(first)
  })
}

test "Ctrl-C isn't a success" with scenarios {
  typed = each("", "3")
  at_station(() => {
    process = open_form()
    process.type_text("{typed}{ctrl_c}")
    expect process.wait_for_exit(5s) == 130
  })
}

test "the screen is put back after SIGTERM" with scenarios {
  at_station(() => {
    process = open_form()
    process.signal(:term)
    expect process.wait_for_exit(10s) == 143 and not screen(process).contains("Steinbock Pass")
  })
}

// # Keys

test "the form checks each entry as it's made" with scenarios {
  at_station(() => {
    process = open_form()
    press(process, flowing_water, "Every promise can be kept")
    press(process, "{right}151{enter}", "Can't keep 00:00: 151 MW of generation on Unit 1")
    quit(process)
  })
}

test "digits don't run together across Esc, Backspace or Enter" with scenarios {
  (keys, mw) = each(
    ("1{escape}200{enter}", 200),
    ("19{ctrl_h}50{enter}", 150),
    ("141{line_feed}5{enter}", 141),
  )
  at_station(() => {
    process = open_form()
    press(process, "{flowing_water}{keys}", "Can't keep 00:00: {mw} MW of pumping")
    quit(process)
  })
}

test "an Enter that's sent as CR LF moves on by one field" with scenarios {
  at_station(() => {
    process = open_form()
    press(
      process,
      "{flowing_water}5{enter}{line_feed}141{enter}{line_feed}",
      "Can't keep 01:00: 141 MW",
    )
    quit(process)
  })
}

test "a column holds what was typed, however fast the keys come and however they're sent" (
  seed: u64,
) with scenarios {
  var rng = random.new(seed), keys: Text = flowing_water, column = List<Int>()
  for _ in 0..24 {
    var digits = ""
    for _ in 0..4 {
      key = ["0", "1", "5", "9", backspace, ctrl_h, escape][rng.below(7)]
      keys += key
      match key {
        _ if key == backspace or key == ctrl_h => _ = digits.pop()
        _ if key == escape => digits.clear()
        else => digits += key
      }
    }

    keys += [
      enter,
      line_feed,
      "{enter}{line_feed}",
      keypad_enter,
      down,
      application_down,
    ][rng.below(6)]
    column.push(digits.to_int() else 0)
  }

  at_station(() => {
    process = open_form()
    process.type_text(keys)
    quit(process)
    saved = read_file(draft_file()) else panic("the readings were entered")
    plan = draft.decode(saved, Station.from_json(example_station), 24).plan
    expect plan.hours.map(duties => Int(duties[0].pump)) == column
  })
}

test "Ctrl-L, Ctrl-Z and resizing leave a number alone" with scenarios {
  key = each(ctrl_l, ctrl_z, "")
  at_station(() => {
    process = open_form()
    press(process, "{water(700_000)}3", " = 3:")
    if key == "" { process.resize(100, 30) } else { process.type_text(key) }
    scenarios.wait(1s)
    if key == ctrl_z { process.signal(:cont) }
    process.type_text("4{enter}")
    quit(process)
    expect read_file(draft_file()) == draft_of(plan_that_pumps(34))
  })
}

test "the terminal is never asked to report the mouse" with scenarios {
  at_station(() => {
    process = open_form()
    press(process, "{flowing_water}{ctrl_l}", "Every promise can be kept")
    quit(process)
    for mode in [9, 1000, 1002, 1003, 1006] {
      expect not process.terminal_output().contains("\x1b[?{mode}h")
    }
  })
}

// # Declaring, and the last line

test "the last line says whether the day was declared" with scenarios {
  at_station(() => {
    first = open_form()
    press(first, flowing_water, "Every promise can be kept")
    quit(first)
    expect screen(first).trim() == "Sat 9 Jan 2027: Not declared"
    expect read_file(declaration_file()) is none

    second = open_form()
    press(second, "s", "Saved as")
    quit(second)
    expect screen(second).trim() == "Sat 9 Jan 2027: Declared"
    expect read_file(declaration_file())?.contains(`"start_m3": 1500000`) == true
  })
}

test "a form that's left open past midnight asks before it declares" with scenarios {
  at_station(() => {
    process = open_form("pass")
    press(process, keys_to_pump, "pumping at 01:00")
    scenarios.wait(1m)
    press(process, "s", "The day has already begun")
    expect read_file(declaration_file()) is none
    press(process, "y", "Saved as declarations/2027-01-09.json")
    quit(process)
  })
}

test "a pump that's taken out of service while the form is open can't be declared" with scenarios {
  at_station(() => {
    process = open_form()
    press(process, flowing_water, "Every promise can be kept")
    write_file(station_file, example_station.replace(`"max_mw": 140`, `"max_mw": 0`))
    press(process, "100s", "Its pump is rated for 0 MW")
    quit(process)
    expect screen(process).trim() == "Sat 9 Jan 2027: Not declared"
    expect read_file(declaration_file()) is none
  })
}

test "the last line allows for a change to the station since the day was declared" with scenarios {
  (station, standing) = each(
    (example_station.replace(`"max_mw": 140`, `"max_mw": 100`), "Declared"),
    (example_station.replace(`"max_mw": 140`, `"max_mw": 99`), "Declaration is out of date"),
    (example_station.replace("Unit 1", "Unit 3"), "Declaration is out of date"),
  )
  is_signaled = each(false, true)
  at_station(() => {
    process = open_form()
    press(process, "{flowing_water}100s", "Saved as")
    write_file(station_file, station)
    if is_signaled { process.signal(:term) } else { process.type_text("q") }
    expect process.wait_for_exit(10s) == if is_signaled { 143 } else { 0 }
    expect screen(process).trim() == "Sat 9 Jan 2027: {standing}"
  })
}

test "an open form stops saying Declared once its pump is derated" with scenarios {
  at_station(() => {
    process = open_form()
    press(process, "{flowing_water}100s", "Saved as")
    write_file(station_file, example_station.replace(`"max_mw": 140`, `"max_mw": 50`))
    press(process, "", "Declaration is out of date")
    expect screen(process).contains("!00:00   100 -50 ")
    quit(process)
  })
}

test "the last line doesn't say Declared if the declaration has been overwritten" with scenarios {
  at_station(() => {
    process = open_form()
    press(process, "{flowing_water}100s", "Saved as")
    write_file(declaration_file(), "another plan")
    quit(process)
    expect screen(process).trim() == "Sat 9 Jan 2027: Declaration is out of date"
  })
}

test "the last line says Declared, even if s was pressed while the station was half written"
    with scenarios {
  at_station(() => {
    process = open_form()
    press(process, "{flowing_water}100s", "Saved as")
    write_file(station_file, "torn")
    press(process, "s", "Can't save the declaration")
    write_file(station_file, example_station)
    quit(process)
    expect screen(process).trim() == "Sat 9 Jan 2027: Declared"
  })
}

// # Drafts

test "entries come back after a kill, and so does one that's typed just before quitting"
    with scenarios {
  at_station(() => {
    first = open_form()
    press(first, "{flowing_water}{right}151{enter}", "Can't keep 00:00")
    first.signal(:kill)
    _ = first.wait_for_exit(5s)

    second = open_form()
    press(second, "1234567", "Can't keep 00:00")
    quit(second)

    third = open_form()
    press(third, "", "1,234,567")
    quit(third)
  })
}

test "a day that's carried over opens with the same entries after q" with scenarios {
  at_station(() => {
    first = open_form()
    press(first, "{keys_to_pump}{right}{right}50s", "Saved as")
    quit(first)

    for keys in ["c", ""] {
      next = open_form("pass --date 2027-01-10")
      press(next, keys, "Upper     754,000")
      expect screen(next).contains("Open standby, m³       34,000")
        and screen(next).contains(" 00:00   100 ")
      quit(next)
    }
  })
}

test "a power that's filled down opens with the same entries after q" with scenarios {
  at_station(() => {
    first = open_form("pass --date 2027-10-31")
    press(first, "{water()}{tab}{enter}10f", "Filled 23 hours.")
    quit(first)

    second = open_form("pass --date 2027-10-31")
    press(second, "{page_down}{tab}", " 02:00b   10 ")
    expect screen(second).contains(" 02:00a   10 ") and screen(second).contains(" 00:00     0 ")
    press(second, end, " 1,126,000 1,126,000 ")
    quit(second)
  })
}

test "a draft that can't be read is left alone" with scenarios {
  at_station(() => {
    write_file(draft_file(), "torn")
    expect refusal().starts_with("day-declaration: drafts/2027-01-09.json: ")
    expect read_file(draft_file()) == "torn"
  })
}

test "a draft that can't be saved is printed at the end" with scenarios {
  at_station(() => {
    process = open_form()
    main_host().edit_disk((edit disk) => disk.free_bytes = 0)
    press(process, flowing_water, "The draft isn't saved")
    process.type_text("q")
    expect process.wait_for_exit(5s) == 1
    expect process.terminal_output().contains(`"level":1500000`)
  })
}

fn remove(path: Path) {
  main_host().run_function(() => io.remove_tree(path) catch e { panic("{e}") })
}

test "a draft that's deleted while the form is open is written again at q" with scenarios {
  has_folder_gone = each(false, true)
  at_station(() => {
    first = open_form()
    press(first, keys_to_pump, "pumping at 01:00")
    if has_folder_gone { remove("pass/drafts") } else { remove("pass/drafts/2027-01-09.json") }
    quit(first)

    second = open_form()
    press(second, "", " 00:00   100 ")
    expect screen(second).contains("Upper     700,000")
      and screen(second).contains("Lower   1,400,000")
    quit(second)
  })
}

test "a declared day whose draft has gone opens blank, and q changes neither file" with scenarios {
  at_station(() => {
    first = open_form("pass --date 2027-02-01")
    press(first, "{water()}5fs", "Saved as")
    quit(first)
    declared = read_file(declaration_file("2027-02-01")) else panic("it was saved")
    remove("pass/drafts/2027-02-01.json")

    second = open_form("pass --date 2027-02-01")
    press(second, "", "The upper lake's level is missing.")
    expect screen(second).contains("Declaration is out of date")
      and screen(second).contains(" 00:00     0 ")
    quit(second)
    expect read_file(draft_file("2027-02-01")) is none
    expect read_file(declaration_file("2027-02-01")) == declared
  })
}

test "a draft that can't be saved makes the exit 1 after a signal too" with scenarios {
  at_station(() => {
    process = open_form()
    main_host().edit_disk((edit disk) => disk.free_bytes = 0)
    press(process, flowing_water, "The draft isn't saved")
    process.signal(:term)
    expect process.wait_for_exit(10s) == 1
  })
}

test "a signal that comes just after q doesn't cut short the draft's save" with scenarios {
  at_station(() => {
    process = open_form()
    press(process, keys_to_pump, "pumping at 01:00")
    remove("pass/drafts")
    scenarios.set_disk_fault(:slow(500ms))
    process.type_text("q")
    scenarios.wait(100ms)
    process.signal(:hup)
    expect process.wait_for_exit(10s) == 129
    expect read_file(draft_file()) == draft_of(plan_that_pumps(100))
  })
}

test "a draft that holds the entries needs no room on the disk after a change to the station"
    with scenarios {
  at_station(() => {
    process = open_form()
    press(process, keys_to_pump, "pumping at 01:00")
    meddle(:station_changed)
    press(process, "", "station.json has changed")
    main_host().edit_disk((edit disk) => disk.free_bytes = 0)
    quit(process)
  })
}

test "a day with no entries gets no draft, even if the station changes" with scenarios {
  at_station(() => {
    process = open_form()
    write_file(station_file, example_station.replace("140", "139"))
    press(process, "", "station.json has changed")
    quit(process)
    expect read_file(draft_file()) is none
  })
}

type Entries = never_made | made_now | made_earlier | undone
type Meddling = reformatted | station_changed | deleted | folder_deleted | torn | other_entries

fn meddle(meddling: Meddling) {
  match meddling {
    :reformatted => if read_file(draft_file()) is some(text) {
      write_file(draft_file(), json.pretty(text))
    }
    :station_changed => write_file(station_file, example_station.replace("140", "139"))
    :deleted => remove("pass/drafts/2027-01-09.json")
    :folder_deleted => remove("pass/drafts")
    :torn => write_file(draft_file(), "torn")
    :other_entries => write_file(draft_file(), draft_of(plan_that_pumps(99)))
  }
}

fn blank_plan() -> Plan { Plan.blank(Station.from_json(example_station), 24) }

table Exit  | code: Int {
  q         | 0
  ctrl_c    | 130
  hangup    | 129
  interrupt | 130
  terminate | 143
}

fn end_form(process: HostProcess, exit: Exit) {
  match exit {
    :q => process.type_text("q")
    :ctrl_c => process.type_text(ctrl_c)
    :hangup => process.signal(:hup)
    :interrupt => process.signal(:int)
    :terminate => process.signal(:term)
  }
}

test "however the form ends, its entries are in the draft, or else it prints them and exits with 1" (
  entries: Entries,
  meddling: Meddling,
  exit: Exit,
  is_disk_full: Bool,
) with scenarios {
  plan = if entries is :made_now | :made_earlier { plan_that_pumps(100) } else { blank_plan() }
  at_station(() => {
    if entries is :made_earlier { write_file(draft_file(), draft_of(plan)) }
    process = open_form()
    if entries is :made_now | :undone { press(process, keys_to_pump, "pumping at 01:00") }
    if entries is :undone { press(process, "uuu", "upper lake's level is missing") }

    meddle(meddling)
    if meddling is :station_changed { press(process, "", "station.json has changed") }
    found = read_file(draft_file())
    if is_disk_full { main_host().edit_disk((edit disk) => disk.free_bytes = 0) }
    end_form(process, exit)
    code = process.wait_for_exit(10s)

    if entries is :never_made or meddling is :reformatted | :station_changed {
      expect code == exit.code and read_file(draft_file()) == found
    } else if is_disk_full {
      expect code == 1 and process.terminal_output().contains(draft_of(plan).trim())
      expect read_file(draft_file()) == found
    } else {
      expect code == exit.code and read_file(draft_file()) == draft_of(plan)
      expect drafts_named_in(screen(process)) == if found is some(text) { [text] } else { [] }
    }
  })
}

// Returns what's in the files that the text names as kept.
fn drafts_named_in(text: Str) -> List<Text> {
  text.words()
    .filter(word => word.starts_with("drafts/"))
    .map(word => { read_file("pass/{word}") else panic("{word} isn't there") })
}

test "a backup that's restored while the form is open is kept, and named before the last line"
    with scenarios {
  at_station(() => {
    var backups = List<Text>(), printed = ""
    for mw in [40, 50] {
      process = open_form()
      press(process, "{water(700_000)}{mw}f", " 00:00    {mw} ")
      backup = read_file(draft_file()) else panic("there are entries")
      press(process, "0f", " 00:00     0 ")
      write_file(draft_file(), backup)
      quit(process)

      backups.push(backup)
      printed += screen(process)
      expect drafts_named_in(printed) == backups
      expect printed.trim().lines().last() == "Sat 9 Jan 2027: Not declared"
      expect read_file(draft_file()) == draft_of(plan_that_pumps(0))
    }
  })
}

test "the screen names the latest kept draft, and all are named before the last line"
    with scenarios {
  at_station(() => {
    process = open_form("pass --date 2027-02-01")
    press(process, water(), "pumping at 00:00")
    write_file(draft_file("2027-02-01"), "one")
    press(process, "5{enter}", "drafts/2027-02-01.kept-1.json")
    write_file(draft_file("2027-02-01"), "two")
    press(process, "6{enter}", "drafts/2027-02-01.kept-2.json")
    expect not screen(process).contains("kept-1")
    quit(process)

    expect screen(process).trim().lines().map(line => "{line.trim()}") == [
      "Another draft was found, and is kept as drafts/2027-02-01.kept-1.json",
      "Another draft was found, and is kept as drafts/2027-02-01.kept-2.json",
      "Mon 1 Feb 2027: Not declared",
    ]
    expect drafts_named_in(screen(process)) == ["one", "two"]
  })
}

// As restoring a backup would. The lock stays with the old folder.
fn replace_folder() {
  drafted = read_file(draft_file()) else panic("there are entries")
  main_host().run_function(() => io.rename("pass", "pass.old") catch e { panic("{e}") })
  write_file(station_file, example_station)
  write_file(draft_file(), drafted)
}

test "a second form's entries are kept after the folder is replaced" with scenarios {
  at_station(() => {
    first = open_form()
    press(first, keys_to_pump, "pumping at 01:00")
    replace_folder()
    second = open_form()
    press(second, "{page_down}7f", "Filled 23 hours.")
    quit(second)
    theirs = read_file(draft_file()) else panic("there are entries")
    quit(first)
    expect drafts_named_in(screen(first)) == [theirs]
  })
}

test "two forms that end at the same time lose neither's entries" with scenarios {
  delay = each(0ms, 5ms, 15ms, 25ms, 45ms)
  at_station(() => {
    first = open_form()
    press(first, keys_to_pump, "pumping at 01:00")
    replace_folder()
    second = open_form()
    press(second, "{page_down}7{enter}", "pumping at 01:00")
    meddle(:deleted)
    scenarios.set_disk_fault(:slow(10ms))
    for process in [first, second] {
      process.type_text("q")
      scenarios.wait(delay)
    }

    expect first.wait_for_exit(5s) == 0 and second.wait_for_exit(5s) == 0
    drafts = drafts_named_in(screen(first) + screen(second)) + [read_file(draft_file()) else ""]
    expect drafts.sorted() == [100, 7].map(mw => draft_of(plan_that_pumps(mw)))
  })
}
