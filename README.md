# Pumped Storage Day Declaration

A terminal form for planning a pumped-storage station's next day. Enter the lake levels, the inflow, and each machine's pumping, generation and standby power for each hour. It saves the declaration, or shows the first promise that can't be kept.

    stet build -o tmp/day-declaration
    cp -r example tmp/steinbock
    tmp/day-declaration tmp/steinbock

The folder's `station.json` gives the lakes' limits, the machines and the time zone: start from [the example](example/station.json). Each entry is saved at once in the folder's `drafts/`, and the declaration goes to `declarations/DATE.json`. The station file and the declaration are read again every second, and when you declare. The draft is read back when the form ends, and written again if it doesn't hold the entries. Add `--date 2027-10-31` to plan another day. The screen needs 80 columns and 24 rows.

To try it, type `700000` Enter Enter `1400000` Enter Enter, and then → `150` Enter `r` → `150` Enter `b`:

     Sat 9 Jan 2027, Steinbock Pass                                    Not declared
     Lake    Level, m³ room                     Inflow, m³/h room
     Upper     700,000 +6,000 +2,300,000                   0 +2,000 +104,333
     Lower   1,400,000 -1,100,000 +894,000                 0 -54,333 +37,250
     Open standby, m³            0 none
     Reserve, m³                 0 0 +394,000
    ────────────────────────────────────────────────────────────────────────────────
            Unit 1 (1 of 2), MW                   Upper lake, m³      Lower lake, m³
     Hour   Pump room   Gen room  Stby room     lowest   highest    lowest   highest
     Limit   140        150 with standby       400,000 3,000,000   300,000 2,600,000
     00:00     0 ×      150 -9       0 +0      598,000   598,000 1,502,000 1,502,000
     01:00     0 ×      150 -9       0 +0      496,000   496,000 1,604,000 1,604,000
    !02:00     0 ×        0 +0     150 -9     !394,000   496,000 1,604,000 1,706,000
     03:00     0 +140     0 +0       0 +0     !394,000   496,000 1,604,000 1,706,000
     04:00     0 +140     0 +0       0 +0     !394,000   496,000 1,604,000 1,706,000
     05:00     0 +140     0 +0       0 +0     !394,000   496,000 1,604,000 1,706,000
     06:00     0 +140     0 +0       0 +0     !394,000   496,000 1,604,000 1,706,000
     07:00     0 +140     0 +0       0 +0     !394,000   496,000 1,604,000 1,706,000
     08:00     0 +140     0 +0       0 +0     !394,000   496,000 1,604,000 1,706,000
    ────────────────────────────────────────────────────────────────────────────────
     Can't keep 02:00: 150 MW of standby on Unit 1.
     With all standby called, the upper lake would be 6,000 m³ below its minimum.
     Unit 1, standby at 02:00: 0 to 141 MW fits.
     tab unit  r ditto  f fill  m max  u undo  b broken  c carry  s declare  q quit

Now `m` cuts the standby to 141 MW, and `s` declares the day.

## Using the form
The open standby is the water that the grid may still call down before the day starts, and the levels are those if it doesn't. The reserve is the least that the upper lake must hold at the day's end, even with all standby called.

The lakes' columns are for the end of each hour, and `!` marks what's out of limits. The room is how much a field can change if the others stay as they are, looking ahead to the end of the day. `+140` means that 140 MW more fit, `-9` that 9 MW have to go, `none` that no cut to this field alone will do, and `×` that the machine is promised the other way. Each field above the hours shows both the least and the most that it can change by.

| Key | What it does |
|-|-|
| A number, then Enter or any move | Fills the field. Backspace corrects it, and Esc cancels |
| Arrows, Page Up, Page Down, Home, End | Move |
| Tab | Goes to the next machine |
| Delete | Sets the field to 0 |
| `r` | Repeats the hour above |
| `f` | Copies the selected power, or the number being typed in it, into all of the day's later hours. Fill a 0 to end a block. If the machine is promised the other way in one of those hours, it names the first and fills none |
| `m` | Enters the most that fits |
| `u` | Undoes an entry, or all of an `f` or a `c` |
| `b` | Goes to the first broken promise |
| `c` | Fills the whole form from the previous day's declaration, starting where that ends. It asks for a `y` first if the form has entries. Correct the levels and the open standby from the gauges afterwards |
| `s` | Saves the declaration. It asks for a `y` first if the day has begun, or a different one would be replaced |
| `q` | Quits |

## What's proved
The proofs are against the water balance in [src/balance.stet](src/balance.stet), which takes the inflow to be steady and as expected, and each machine to move a fixed volume per MWh.

- A declaration is only saved if every machine is within its rating, both lakes are within their limits with all of the standby called and with none, and the day ends with its reserve. For any partial call of the open standby and the day's own, the lakes then also hold at every second, and the reserve at the end.
- Those ratings and limits are the ones that were read on the key press that saves it. If the station has changed, each entry stays with its machine's name. The file isn't locked, so an edit in the instant between that read and the save is only noticed at the next read.
- No machine pumps in an hour when it generates or is on standby.
- Only inflow changes the two lakes' total, to the cubic metre.
- The check passes every day that can be kept. Otherwise it finds the first broken limit in the order that NOTES.md gives, from the levels and the open standby through the hours to the reserve, and a lake's exact shortfall or excess.
- If a promise in that hour adds to the breach, the one that's blamed and selected is the first that does and would still pass the limit if later machines withdrew that service. Otherwise it's the earlier promise whose withdrawal first makes up the shortfall or excess, in the order that NOTES.md gives.
- Withdrawing just the promise that's blamed for a lake leaves it less far past its limit or reserve in that hour. If none is blamed, no cuts to the promises would mend that breach. Then, unless it's the reserve, the inflow does run toward that limit, and the open standby is only blamed if there is some.
- In any day, even one that can't be kept, a change within a field's room takes no lake or machine further past a limit, counting the reserve with all standby called, and going on past either end would. A change outside the room never gives a day that can be kept.
- The number beside a power is the change that `m` makes. It makes nothing worse, and one more would. Where `m` finds that nothing fits, no value of that field gives a day that can be kept, and the only number shown is `+0`, beside a field that's at 0.
- Setting a field changes no other, and only undo, `f` and `c` change a field that isn't selected. After each edit, the plan has gone to be saved as the draft, or the failure is recorded, unless the day is blank and has never had a draft.
- With that same exception, the last check of the draft either reads the form's entries back, saves them, or records the failure.
- Filling down changes no earlier hour, no other machine or service, and no field above the hours, and keeps the selection. In a power, unless a typed number is refused, it gives every later hour that power and counts those that changed, or else fills none and finds the first that would run the machine both ways.
- One undo takes back all that a fill changed, including a number that it entered. A fill that changes nothing adds nothing to undo.
- With no number being typed, declaring adjusts no entry. Unless it's told that it may replace, it only saves if its last read found no declaration, or this same one.
- Unless it's told that the planner agrees, it only saves if the clock, as it read it on that key press, is before the day's start. It only asks about a day that can be kept, and its question counts the day as begun exactly if it has.
- The text that's saved reads as JSON with the form's station name, date, limits, levels, inflows, open standby and reserve, and each hour's start, powers and volumes. Asking to declare ends with the "saved" notice exactly if that save succeeded.
- A day that's reported as carried over starts with exactly the lowest and highest volumes, in both lakes, of the last hour in the declaration that was read on that key press, which is dated the day before. It has that declaration's inflows and reserve, and its powers by machine name and first matching clock hour, or else 0. Reading the clock hour from a time is only tested.
- Otherwise carrying over changes no entry. Unless it's told that it may replace, it only fills a blank form.

The proofs cover calls that return. Indexes and arithmetic overflow are checked at run time.

## What's only tested
- The keys, reading typed numbers, undoing an entry, that only `y` allows replacing or declaring a day that has begun, and that `s` does save a day that can be kept.
- That `f` does take a sound number that's being typed, and is a slip in one above the hours.
- That `c` does carry a sound declaration and refuses a damaged one, which machines it names as left out, and that one `u` undoes it.
- That old drafts and declarations read as before, and that a declaration leaves out an open standby or a reserve of 0.
- Putting the proved answers on the screen: the wording, the notices, which cell a number goes in, the digits of the room for the fields above the hours, and whether the day shows as declared.
- Noticing, between key presses, that the station or the declaration has changed.
- That the last check of the draft is made however the form ends, that a failure prints the draft and exits with 1, and that a day with no entries gets no draft.
- The calendar, which gives the date and the start of the day and of each hour.
- Reading the station file, the declaration's JSON field names, the draft's contents, and which file each is saved in, including on a full disk and after a power cut.

The verdict, the room, the table of hours, filling down and the whole declaration are also compared with a separate, plain model of the rules, [src/model.tests](src/model.tests), on drawn stations and days.
