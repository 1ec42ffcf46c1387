# Pumped Storage Day Declaration

A pumped-storage station pumps water to its upper lake when power is cheap, and lets it down to generate later. Each day its planner declares to the grid what every machine will pump and generate in each hour of the next day, and how much standby power the grid may call on.

This program is a form for that job, and it runs in a terminal. As you type, it checks that both lakes stay within their limits, whether all of the standby is called or none. It then saves the declaration, or shows you the first promise that can't be kept.

## Plan a first day
Build the program, copy the example station, and open a day. The terminal needs 80 columns and 24 rows.

    stet build -o tmp/day-declaration
    cp -r example tmp/steinbock
    tmp/day-declaration tmp/steinbock --date 2030-01-09

1. Type `700000` for the upper lake's level, and press Enter twice, which leaves its inflow at 0.
2. Type `1400000` for the lower lake, and press Enter twice. You're now at Unit 1's pumping at 00:00.
3. Press → to reach its generation, type `150` and press Enter. Press `r` to repeat that at 01:00.
4. Press → to reach its standby at 02:00, type `150` and press Enter.
5. There isn't enough water for that. Press `b` to go to the broken promise, and you'll see the screen below.

```text
 Wed 9 Jan 2030, Steinbock Pass                                    Not declared
 Lake    Level, m³ room                     Inflow, m³/h room
 Upper     700,000 +6,000 +2,300,000                   0 +2,000 +104,333
 Lower   1,400,000 -1,100,000 +894,000                 0 -54,333 +37,250
 Open standby, m³            0 none
 Reserve, m³                 0 0 +394,000
────────────────────────────────────────────────────────────────────────────────
        Unit 1 (1 of 2), MW                   Upper lake, m³      Lower lake, m³
 Hour   Pump room   Gen room  Stby room     lowest   highest    lowest   highest
 Limit   140        150 with standby       400,000 3,000,000   300,000 2,600,000
 00:00     0 ×      150 -9       0 +0      598,000   598,000 1,502,000 1,502,000
 01:00     0 ×      150 -9       0 +0      496,000   496,000 1,604,000 1,604,000
!02:00     0 ×        0 +0     150 -9     !394,000   496,000 1,604,000 1,706,000
 03:00     0 +140     0 +0       0 +0     !394,000   496,000 1,604,000 1,706,000
 04:00     0 +140     0 +0       0 +0     !394,000   496,000 1,604,000 1,706,000
 05:00     0 +140     0 +0       0 +0     !394,000   496,000 1,604,000 1,706,000
 06:00     0 +140     0 +0       0 +0     !394,000   496,000 1,604,000 1,706,000
 07:00     0 +140     0 +0       0 +0     !394,000   496,000 1,604,000 1,706,000
 08:00     0 +140     0 +0       0 +0     !394,000   496,000 1,604,000 1,706,000
────────────────────────────────────────────────────────────────────────────────
 Can't keep 02:00: 150 MW of standby on Unit 1.
 With all standby called, the upper lake would be 6,000 m³ below its minimum.
 Unit 1, standby at 02:00: 0 to 141 MW fits.
 tab unit  r ditto  f fill  m max  u undo  b broken  c carry  s declare  q quit
```

Press `m` to cut the standby to the most that fits, which is 141 MW. Then press `s` to declare the day, and `q` to quit. The declaration is in `tmp/steinbock/declarations/2030-01-09.json`.

For your own station, make a folder with a `station.json` like [the example's](example/station.json), which gives the lakes' limits, the machines and the time zone. Leave out `--date` to plan tomorrow.

## Reading the form
The fields above the hours describe the water. Both levels have to be entered for each day, and every other field starts at 0.
- A **level** is what the lake holds as the day starts, if none of the open standby is called.
- An **inflow** is one steady rate for the whole day. It's negative for a lake that loses more than it gains.
- The **open standby** is the water that the grid may still call down before the day starts.
- The **reserve** is the least that the upper lake must hold at the day's end, even with all standby called. The lake may be lower during the day.

Each hour has a machine's pumping, generation and standby, and then the lowest and highest volumes with which each lake could end that hour. A `!` marks the first broken hour, and any volume that's out of limits.

The **room** beside a field is how much it can change if the others stay as they are, looking ahead to the end of the day. Beside a power, `+140` means that 140 MW more fit, and `-9` that 9 MW have to go. `none` means that no cut to this field alone will do, and `×` that the machine is promised the other way. A field above the hours shows both the least and the most that it can change by.

| Key | What it does |
|-|-|
| A number, then Enter or any move | Enters the number. Backspace corrects it, and Esc cancels it. A key that the form doesn't use leaves a `?` in it, which you have to remove. |
| Arrows, Page Up, Page Down, Home, End | Move the selection. |
| Tab, Shift-Tab | Go to the next machine, or the previous one. |
| Delete | Sets the field to 0. |
| `r` | Repeats the hour above. |
| `f` | Fills the selected power, or the number being typed in it, into all of the day's later hours. Fill a 0 to end a block. |
| `m` | Enters the most power that fits. |
| `u` | Undoes an entry, or all of an `f` or a `c`. |
| `b` | Goes to the first broken promise. |
| `c` | Carries the previous day over. |
| `s` | Declares the day. It asks for a `y` first if the day has begun, or if it would replace a different declaration. |
| `q` | Quits. |

## From one day to the next
Press `c` to take every entry from the previous day's declaration, so that the new day starts with the water that the old one ends with. If the form already has entries, it asks for a `y` first. Then correct the levels and the open standby from the gauges.

If the previous day is later declared again and ends with other volumes, the carried day warns you, and gives the levels and the open standby that `c` now would. Enter those, or press `c`, to start from them. If the gauges say that your entries are right, `s` declares them and ends the warning.

## Drafts
Each entry is saved at once in the folder's `drafts/`, so you can quit and go on later. Only one form can be open on a folder.

If another draft takes the day's place while its form is open, as when a backup is restored, the form keeps it as `drafts/DATE.kept-N.json` before it saves, and tells you the name. To use that draft, quit and rename it to `DATE.json`.

## Limits
- `c` trusts a declaration's station name, volumes and machines. A machine that's missing from some of its hours gets 0 there, without a word.
- A declared day whose draft has gone opens blank. An inflow, a power or a machine that's removed from a draft by hand reads as 0.
- Links that lead out of the folder are refused, and so is saving to a draft or a declaration that's a link.
- A reserve above the upper lake's maximum is blamed on the pumping.
- Time zones are built in, so new rules for summer time need a new build.
- A paste is trimmed, so two pastes in one field join.
- On a hung terminal, the form takes about ten seconds to end, and can't name a kept draft. If the terminal hangs during Ctrl-Z, a draft that has gone may not be written again.

## What's proved
The compiler proves these for every station and every plan, unless the program stops at one of its own checks as it runs, such as for a number that's too large. They rest on the water balance in [src/balance.stet](src/balance.stet). That takes the inflow to be steady and as expected, the schedule to run evenly through each hour, and each machine to move a fixed volume per MWh.

- **No water is lost.** Only inflow changes the two lakes' total, and no machine pumps in an hour when it generates or is on standby.
- **The check is right.** It passes a day exactly if every machine is within its rating, both lakes stay within their limits and the reserve is met. The lakes then hold at every second, whatever part of the standby is called.
- **The blame is fair.** In any other day, the check finds the first broken limit. If it blames a promise for a lake, withdrawing that promise helps, though it may not be enough. If it blames none, no cuts would mend that breach.
- **You can trust the room.** A change within it makes nothing worse, and going past it would. The number beside a power is the change that `m` makes.
- **Editing changes only what it should.** Only `u`, `f` and `c` change a field that isn't selected. A fill changes no earlier hour and no other machine or service, and one undo straight after it takes it all back.
- **Only a day that can be kept is declared.** That goes by the station file as it was read at that key press, and the declaration holds the form's entries and the volumes that follow from them.
- **Declaring takes your consent when it should.** Without it, a declaration is only saved if the day hasn't begun and no different one was found.
- **A day that's just been carried over starts where the previous declaration ends.** It has that declaration's inflows and reserve, and its powers by machine name and clock hour.
- **After each edit, the draft is saved or the failure is recorded,** except on a blank day that has never had a draft. A save only replaces a draft that matches the form's record of its own, what it's saving, or a copy that it has kept.

No file is locked against other programs, so a change in the instant between a read and a save is missed. `stet prove --list-claims` gives each claim in full.

## What's only tested
- The form's record of its own draft is what it last loaded or saved. So it's only tested that someone else's draft is always kept, and that the form's own isn't.
- The draft is checked again however the form ends, and it's printed if it can't be saved.
- Each key does what's said above, typed numbers are read correctly, and only a `y` gives your consent.
- `s` does save a day that can be kept, and `c` does carry a sound declaration and refuses a damaged one.
- The screen shows the proved answers in the right words and places, and says rightly whether the day is declared.
- The form notices when the station or a declaration changes, and warns a carried day just when it should.
- The calendar gives each day the right hours, even when the clocks change.
- The station file is read correctly, and drafts and declarations go to the right files with the right field names. Old ones still open, and a full disk or a power cut leaves none half written.

The verdict, the room, the table of hours, filling down and the whole declaration are also compared with a separate, plain model of the rules, [src/model.tests](src/model.tests), on randomly drawn stations and days. [NOTES.md](NOTES.md) has the finer rules.
