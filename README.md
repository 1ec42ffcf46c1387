# Pumped Storage Day Declaration

A terminal form for planning a pumped-storage station's next day. Enter the lake levels, the inflow, and each machine's pumping, generation and standby power for each hour. It saves the declaration, or shows the first promise that can't be kept.

    stet build -o tmp/day-declaration
    cp -r example tmp/steinbock
    tmp/day-declaration tmp/steinbock

The folder's `station.json` gives the lakes' limits, the machines and the time zone: start from [the example](example/station.json). Each entry is saved at once in the folder's `drafts/`, and the declaration goes to `declarations/DATE.json`. Add `--date 2027-10-31` to plan another day. The screen needs 80 columns.

To try it, type `700000` Enter Enter `1400000` Enter Enter, and then → `150` Enter `r` → `150` Enter `b`:

     Sat 9 Jan 2027, Steinbock Pass                                    Not declared
     Lake    Level, m³ room                     Inflow, m³/h room
     Upper     700,000 +6,000 +2,300,000                   0 +2,000 +104,333
     Lower   1,400,000 -1,100,000 +894,000                 0 -54,333 +37,250
    ────────────────────────────────────────────────────────────────────────────────
            Unit 1 (1 of 2), MW                   Upper lake, m³      Lower lake, m³
     Hour   Pump room   Gen room  Stby room     lowest   highest    lowest   highest
     Limit   140        150 with standby       400,000 3,000,000   300,000 2,600,000
     00:00     0 ×      150 -9       0 +0      598,000   598,000 1,502,000 1,502,000
     01:00     0 ×      150 -9       0 +0      496,000   496,000 1,604,000 1,604,000
    !02:00     0 ×        0 +0     150 -9     !394,000   496,000 1,604,000 1,706,000
     03:00     0 +140     0 +0       0 +0     !394,000   496,000 1,604,000 1,706,000
     04:00     0 +140     0 +0       0 +0     !394,000   496,000 1,604,000 1,706,000
     05:00     0 +140     0 +0       0 +0     !394,000   496,000 1,604,000 1,706,000
     06:00     0 +140     0 +0       0 +0     !394,000   496,000 1,604,000 1,706,000
     07:00     0 +140     0 +0       0 +0     !394,000   496,000 1,604,000 1,706,000
     08:00     0 +140     0 +0       0 +0     !394,000   496,000 1,604,000 1,706,000
     09:00     0 +140     0 +0       0 +0     !394,000   496,000 1,604,000 1,706,000
     10:00     0 +140     0 +0       0 +0     !394,000   496,000 1,604,000 1,706,000
    ────────────────────────────────────────────────────────────────────────────────
     Can't keep 02:00: 150 MW of standby on Unit 1.
     With all standby called, the upper lake would be 6,000 m³ below its minimum.
     Unit 1, standby at 02:00: 0 to 141 MW fits.
     tab machine  r repeat  m max  u undo  b broken promise  s declare  q quit

Now `m` cuts the standby to 141 MW, and `s` declares the day.

## Using the form
The lakes' columns are for the end of each hour, and `!` marks what's out of limits. The room is how much a field can change if the others stay as they are, looking ahead to the end of the day. `+140` means that 140 MW more fit, `-9` that 9 MW have to go, `none` that no cut to this field alone will do, and `×` that the machine is promised the other way. A level or an inflow shows both the least and the most that it can change by.

| Key | What it does |
|-|-|
| A number, then Enter or any move | Fills the field. Backspace corrects it, and Esc cancels |
| Arrows, Page Up, Page Down, Home, End | Move |
| Tab | Goes to the next machine |
| Delete | Sets the field to 0 |
| `r` | Repeats the hour above |
| `m` | Enters the most that fits |
| `u` | Undoes an entry |
| `b` | Goes to the first broken promise |
| `s` | Saves the declaration |
| `q` | Quits |

## What's proved
The proofs are against the water balance in [src/balance.stet](src/balance.stet), which takes the inflow to be steady and as expected, and each machine to move a fixed volume per MWh.

- A declaration is only saved if every machine is within its rating, and both lakes are within their limits with all of the standby called and with none. The lakes then also hold for any partial call, at every second of the day.
- No machine pumps in an hour when it generates or is on standby.
- Only inflow changes the two lakes' total, to the cubic metre.
- The check passes every day that can be kept. Otherwise it finds the first hour that can't, and a lake's exact shortfall or excess.
- A change beyond a field's room always gives a day that can't be kept. If the day can be kept, it still can after a change within the room.
- Setting a field changes no other, and the declaration's record has the plan's power and volumes for each hour.

## What's only tested
The keys, reading typed numbers, the screen and its wording, and which of a broken hour's promises is named. So are the calendar, reading the station file, writing the record as JSON, and saving and restoring files, including on a full disk and after a power cut. Indexes and arithmetic overflow are checked at run time.
