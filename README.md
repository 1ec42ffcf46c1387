# Pumped Storage Day Declaration

A terminal form for planning a pumped-storage station's next day. Enter the lake levels, the inflow, and each machine's pumping, generation and standby power for each hour. It saves the declaration, or shows the first promise that can't be kept.

    stet build -o tmp/day-declaration
    cp -r example tmp/steinbock
    tmp/day-declaration tmp/steinbock

The folder's `station.json` gives the lakes' limits, the machines and the time zone: start from [the example](example/station.json). Each entry is saved at once in the folder's `drafts/`, and the declaration goes to `declarations/DATE.json`. The station file and the declaration are read again every second, and when you declare. The draft is read back when the form ends, and written again if it doesn't hold the entries. Add `--date 2027-10-31` to plan another day. The screen needs 80 columns and 24 rows.

If another draft takes the day's place while its form is open, as when a backup is restored, the form keeps that as `drafts/DATE.kept-N.json` before it saves, and names the file. To use it, quit and rename it to `DATE.json`. Only one form can be open on a folder, but replacing the whole folder while one is open can let a second in. Each then keeps the other's draft in the same way.

To try it, type `700000` Enter Enter `1400000` Enter Enter, and then → `150` Enter `r` → `150` Enter `b`:

     Sat 9 Jan 2027, Steinbock Pass                                    Not declared
     Lake    Level, m³ room                     Inflow, m³/h room
     Upper     700,000 +6,000 +2,300,000                   0 +2,000 +104,333
     Lower   1,400,000 -1,100,000 +894,000                 0 -54,333 +37,250
     Open standby, m³            0 none
     Reserve, m³                 0 0 +394,000
    ────────────────────────────────────────────────────────────────────────────────
            Unit 1 (1 of 2), MW                   Upper lake, m³      Lower lake, m³
     Hour   Pump room   Gen room  Stby room     lowest   highest    lowest   highest
     Limit   140        150 with standby       400,000 3,000,000   300,000 2,600,000
     00:00     0 ×      150 -9       0 +0      598,000   598,000 1,502,000 1,502,000
     01:00     0 ×      150 -9       0 +0      496,000   496,000 1,604,000 1,604,000
    !02:00     0 ×        0 +0     150 -9     !394,000   496,000 1,604,000 1,706,000
     03:00     0 +140     0 +0       0 +0     !394,000   496,000 1,604,000 1,706,000
     04:00     0 +140     0 +0       0 +0     !394,000   496,000 1,604,000 1,706,000
     05:00     0 +140     0 +0       0 +0     !394,000   496,000 1,604,000 1,706,000
     06:00     0 +140     0 +0       0 +0     !394,000   496,000 1,604,000 1,706,000
     07:00     0 +140     0 +0       0 +0     !394,000   496,000 1,604,000 1,706,000
     08:00     0 +140     0 +0       0 +0     !394,000   496,000 1,604,000 1,706,000
    ────────────────────────────────────────────────────────────────────────────────
     Can't keep 02:00: 150 MW of standby on Unit 1.
     With all standby called, the upper lake would be 6,000 m³ below its minimum.
     Unit 1, standby at 02:00: 0 to 141 MW fits.
     tab unit  r ditto  f fill  m max  u undo  b broken  c carry  s declare  q quit

Now `m` cuts the standby to 141 MW, and `s` declares the day.

## Using the form
The open standby is the water that the grid may still call down before the day starts, and the levels are those if it doesn't. The reserve is the least that the upper lake must hold at the day's end, even with all standby called.

The lakes' columns are for the end of each hour, and `!` marks what's out of limits. The room is how much a field can change if the others stay as they are, looking ahead to the end of the day. `+140` means that 140 MW more fit, `-9` that 9 MW have to go, `none` that no cut to this field alone will do, and `×` that the machine is promised the other way. Each field above the hours shows both the least and the most that it can change by.

| Key | What it does |
|-|-|
| A number, then Enter or any move | Fills the field. Backspace corrects it, and Esc cancels. A key that the form doesn't use leaves a `?` in it, which has to be removed |
| Arrows, Page Up, Page Down, Home, End | Move |
| Tab, Shift-Tab | Go to the next machine, or the previous one |
| Delete | Sets the field to 0 |
| `r` | Repeats the hour above |
| `f` | Copies the selected power, or the number being typed in it, into all of the day's later hours. Fill a 0 to end a block. If the machine is promised the other way in one of those hours, it names the first and fills none |
| `m` | Enters the most that fits |
| `u` | Undoes an entry, or all of an `f` or a `c`. It can't go back past the form's opening, or a change to the station file |
| `b` | Goes to the first broken promise |
| `c` | Fills the whole form from the previous day's declaration, starting where that ends. It asks for a `y` first if the form has entries. Correct the levels and the open standby from the gauges afterwards |
| `s` | Saves the declaration. It asks for a `y` first if the day has begun, or a different one would be replaced |
| `q` | Quits |

If the previous day is declared again with other final volumes, a day that was carried from it warns, and gives the levels and the open standby that `c` now would. Enter those or press `c` to start from them. If the gauges say that your entries are right, `s` declares them and ends the warning.

## What's proved
The proofs are against the water balance in [src/balance.stet](src/balance.stet). It takes the inflow to be steady and as expected, the schedule to run evenly through each hour, and each machine to move a fixed volume per MWh. They cover calls that return: indexes and arithmetic overflow are checked at run time.

### The water and the verdict
- No machine pumps in an hour when it generates or is on standby.
- Only inflow changes the two lakes' total, to the cubic metre.
- The check passes a day exactly if it can be kept. That means that every machine is within its rating, both lakes are within their limits with all of the standby called and with none, and the day ends with its reserve.
- In such a day, whatever part of the standby or the open standby is called, the lakes hold at every second, and the reserve holds at the end.
- In any other day, the check finds the first broken limit, and exactly how far a lake is past it. NOTES.md gives the order.
- The promise that's blamed, and that `b` selects, is the one that the rules in NOTES.md pick. It's in the broken hour if any there adds to the breach, and otherwise in an earlier one.
- If a promise is blamed for a lake, withdrawing it brings the lake closer to its limit or reserve in the broken hour, though that may not be enough.
- If no promise is blamed, no cuts to the promises would mend that breach. If an hour passes a lake's minimum or maximum that way, the inflow does run toward that limit. The open standby is only blamed if there is some.

### The room
These hold even in a day that can't be kept.
- A change within a field's room takes no lake or machine further past a limit, or further below the reserve. Going on past either end of the room would.
- A change outside the room never gives a day that can be kept.
- The number beside a power is the change that `m` makes. It makes nothing worse, and one more would.
- Where `m` finds that nothing fits, no value of that field gives a day that can be kept. No number is shown there, except `+0` beside a field that's at 0.

### Editing
- Only `u`, `f` and `c` change a field that isn't selected. If the station changes, each entry stays with its machine's name.
- Filling down changes no earlier hour, no other machine or service, and no field above the hours, and it keeps the selection.
- Unless a typed number is refused, a fill gives every later hour the selected power, and counts those that changed. If that would run the machine both ways, it fills none, and finds the first such hour.
- One undo takes back all that a fill changed, including a number that it entered, as long as the form hasn't taken up a changed station in between. A fill that changes nothing adds nothing to undo.
- After each edit, the draft is saved or the failure is recorded. The last check of the draft reads the form's entries back, or else does the same. Both leave out a blank day that has never had a draft.
- A save only replaces a draft that it finds to be what the form last loaded or saved, what it's saving, or what's in a file that it lists as kept. A file that another program puts there in the instant before the new one takes its place is missed.

### Declaring
- A declaration is only saved for a day that can be kept, by the station file as it was read on that key press. It stays in place if the entries or the station change afterwards.
- Without your consent, a declaration is only saved if the day hasn't begun, and no different one was found. Neither that file nor the station's is locked, so a change in the instant between reading and saving is missed.
- The form only asks for consent about a day that can be kept, and counts the day as begun exactly if it has, by the clock at that key press.
- With no number being typed, declaring changes no entry.
- The saved text is JSON with the form's station name, date, limits, levels, inflows, open standby and reserve, and each hour's start, powers and volumes.
- The form reports a declaration as saved exactly if the save succeeded.

### Carrying over
- A day that's reported as carried over starts with exactly the lowest and highest volumes, in both lakes, with which the previous day's declaration ends. It has that declaration's inflows and reserve too.
- Each power is the declaration's for the same machine name and clock hour, or 0 if it has none. An hour that it has twice gives its first, and one that it lacks is listed for the form to name.
- Both of those go by the declaration as it was read on that key press, and take it on trust. Nothing checks that it's up to date, that it's for this station, or that its volumes follow from its powers.
- If a day isn't reported as carried over, no entry has changed. Without your consent, only a blank form is filled.
- A day that's reported as carried over remembers the volumes that it starts from. Declaring only changes those if it saves, and only to volumes that the form had read before that key press.

## What's only tested
- The keys, including that an unused one is a slip, reading typed numbers, undoing an entry, and that `s` does save a day that can be kept.
- That only a `y` gives your consent, and telling whether a form is blank.
- That `f` does take a sound number that's being typed, and is a slip in one above the hours.
- That `c` does carry a sound declaration and refuses a damaged one, which machines it names as left out, and that one `u` undoes it.
- Just when a carried day warns that the previous one has changed, that `s` ends that and undoing a `c` brings it back, and when the form says to check the next day.
- That old drafts and declarations read as before, and that a declaration leaves out an open standby or a reserve of 0.
- Putting the proved answers on the screen: the wording, the notices, which cell a number goes in, the digits of the room for the fields above the hours, and whether the day shows as declared.
- Noticing, between key presses, that the station or the declaration has changed.
- That the last check of the draft is made however the form ends, even on a terminal that has hung, that a failure prints the draft and exits with 1, and that a day with no entries gets no draft.
- That a kept draft is named on the screen and at the end, and that the form's own drafts aren't kept.
- The calendar, which gives the date and the start of the day and of each hour, and reading the clock hour from a time.
- Reading the station file, the declaration's JSON field names, the draft's contents, and which file each is saved in, including on a full disk and after a power cut.

The verdict, the room, the table of hours, filling down and the whole declaration are also compared with a separate, plain model of the rules, [src/model.tests](src/model.tests), on drawn stations and days.
