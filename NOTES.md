# Notes

## Rules that must always hold
1. A declaration is saved only if both lakes stay within their limits all day and the upper lake ends with its reserve, however much of the open standby and the day's own standby the grid calls.
2. No machine pumps and generates in the same hour, even if its standby is called, and none is declared above its rating.
3. The water that leaves one lake arrives in the other, to the cubic metre.
4. A day that can be kept is never refused. One that can't is refused with its first broken promise. A promise that's named really adds to the breach, and the inflow alone is blamed only when withdrawing promises couldn't mend that hour's breach.
5. I can trust the room beside a field: using all of it breaks nothing, and one more would.
6. What's declared is what I entered. No entries are lost without my being told, even those in a draft that this form didn't write.
7. A day that has begun is never declared without my `y`.
8. A day that's just been carried over starts with exactly the lowest and highest volumes with which the previous declaration ends, in both lakes.
9. `f` changes no earlier hour, no other machine and no other service.
10. One `u` undoes all that one entry, `f` or `c` changed, including a number that the `f` entered. Undo goes back as far as the form's opening, or its taking up a changed station.
11. Digits on either side of a key that the form doesn't use never become one number unless I remove the slip.
12. A day that was carried over warns whenever the previous declaration is sound, and ends with volumes that the day neither starts from nor has accepted.

## Other rules

### Water and power
- Water is in whole m³, and power in whole MW. A volume is at most 999,999,999 m³, a power 9,999 MW, an inflow ±9,999,999 m³/h, and a machine moves 1 to 999,999 m³ per MWh.
- A lake may stand exactly at a limit, and has to be within its limits as the day starts too. Nothing spills, so inflow that would overfill a lake breaks the plan.
- "All standby called" includes the open standby everywhere, and "the schedule alone" leaves it out.
- Standby is extra generation only, and counts with generation against the turbine's rating. One machine may pump while another generates.
- The next day and its hours go by the station's time zone, so a day may have 23 or 25 hours. The date is fixed when the form opens, and `--date` may name a past one.

### The verdict and the room
- The levels are reported first, then the open standby at the day's start, then each hour, and the reserve last. Within an hour, a rating comes first, then the schedule, and then standby. The upper lake always comes before the lower.
- Standby is only named if the schedule alone would respect that limit, and is then named before any generation. The machine that's named is the first in the station file that adds to the breach and would still pass the limit if the machines after it withdrew that service.
- If no promise in the first broken hour adds to the breach, the earlier ones that move that lake toward that limit are imagined withdrawn, each whole: the latest hour first, an hour's standby before its generation, and later machines first. Standby is among them only if it could be named. The first that brings the lake back to its limit, at the end of the broken hour, is named with its own hour. The explanation gives the broken hour, which keeps the `!`.
- If those aren't enough, the inflow is blamed, or the open standby if the hour only breaks with standby called. The open standby is never imagined withdrawn.
- The reserve's shortfall and promise are found as for the upper lake's minimum in the last hour, which gets the `!`. If no promise is named, the plan "doesn't pump enough".
- `b` and a refused `s` select what's blamed: the promise, the level, the open standby or the reserve. For the inflow, they go to the broken hour.
- Every field's room respects the reserve. While a day can't be kept, a field's room covers only the limits that the field bears on, so it may not mend the whole day. Using it takes no lake or machine further past a limit, and one more would. A rise is offered even if it's too small to mend those limits, but a cut only if it mends them all: otherwise a power shows `none`, or `+0` if it's at 0, and `m` is refused.
- A volume that's so far out that its digits don't fit the screen shows as `!too high` or `!too low`.

### Entering
- An entry that would run a machine both ways is refused. One that exceeds a rating or the water is taken and flagged, so that a day can be filled in in any order. Nor does `f` or `c` cut anything to fit.
- A number may have a sign, and commas between its thousands. One with anything else in it, such as 12.5 or 12,5, is refused. It's always the field's new value, so `+40` enters 40 and doesn't add it.
- While a number is being typed, `s`, `q` and, in a power, `f` first enter it, and do nothing more if it's refused. Any other letter is a slip. Ctrl-C and signals drop the number, and Ctrl-L, Ctrl-Z and resizing leave it alone.
- With no number being typed, a key that the form doesn't use does nothing. The mouse is left to the terminal.
- Ctrl-H is Backspace, and Ctrl-J is Enter unless it comes straight after one, as in CR LF. Alt with a letter counts as Esc and then that letter.
- Tab and Shift-Tab go round the machines. Above the hours, they go forward and back through the fields, and `m` and `f` are refused. Enter from the lower inflow skips the open standby and the reserve.
- `f` keeps the selection, needs no levels, and says how many later hours it changed. If it changes nothing, it leaves nothing to undo. If it would run the machine both ways, it fills no hour and names the first such one, but a number that it has entered stays.
- The key help takes one line at 80 columns.

### Carrying over
- `c` goes by the previous day's declaration and the station file as they are at that key press, and again at its `y`, even if that day's draft has changed since. If the station file can't be read or has another time zone, it goes by the machines on the form. It asks nothing if every entry has been undone.
- The levels are the declaration's final volumes with no standby called, and the open standby is the gap between its upper lake's final highest and lowest.
- A machine that the declaration lacks gets 0, and one that has gone from the station is left out, and named if it had any power. An hour that the previous day didn't have gets 0, and is always named. An hour that it had twice gives its first, and one that the new day has twice is filled twice.
- If the declaration is missing, unreadable or damaged, `c` says so, asks nothing and changes nothing.
- A declaration is damaged if it isn't JSON with just a declaration's fields, is for another date, or doesn't have each of that day's hours exactly once, in order. If it's from before a change of the station's time zone, they have to run from 00:00 to 23:00, an hour apart. It's also damaged with a machine twice or both ways in an hour, or with final volumes that are out of range, reversed, or a different distance apart in the two lakes.
- For rule 12, `c` accepts the volumes that it carries, and undoing it goes back to those accepted before, even if the day was declared in between. An `s` that saves accepts the previous day's volumes too, unless it first read them at that key press, and then it takes another `s`. Only the draft remembers what was accepted, so a day whose draft remembers nothing never warns. The warning changes no entry or verdict.

### Declaring
- A day has begun from the start of its first hour, by the clock at the key press. If it has begun and a different declaration would be replaced, one question says both. A day that can't be kept is refused with no question.
- Everything is checked again at the `y`, which only agrees to what was asked. If the day has begun since the question, or a different declaration has appeared that it didn't mention, the form asks again.
- The declaration has `open_standby_m3` and `reserve_m3` only when they aren't 0, and a draft or a declaration without them reads as 0.
- When a declaration replaces one with other final volumes, or with none that can be read, the form says to check the next day if that has a draft or a declaration, or if it can't tell.
- The form never withdraws a saved declaration, since it may have been sent. It's marked as out of date unless `s` would save the same text now.
- `q` exits with 0 whether or not the day was declared, and the last line says which. If the last try at writing the declaration failed, it says that instead.

### Files that others change
- The station file, the declaration and, for a carried day, the previous day's are read again every second, at each `s` and `y`, and for the last line. Rules 1 and 2 go by what's read at the key press.
- The form never writes the station file. If that has changed, the form says so, and entries and the selection stay with their machine's name. If the selected machine has gone, the first is selected.
- The form shows a warning, and nothing is declared, while the station file or the day's own declaration can't be read, or the station has another time zone or lacks a machine that has entries. A number that's being typed counts as an entry.
- Replacing the whole folder while a form is open can let a second form in. Each then keeps the other's draft.

### Drafts
- A day in which nothing was ever entered gets no draft, and its form leaves alone one that someone else puts there. An entry that was undone counts as entered.
- A draft that's damaged, or has entries for a machine that's gone, stops the form from opening and is left alone.
- A draft is kept, even if it's damaged, when its bytes differ both from what the form last loaded or saved and from what it's saving. It gets the first unused number. If it can't be read or copied, it's left alone and the save has failed. Trying a failed save again makes no second copy.
- The screen names the latest kept draft until the form ends. All that the form kept are then named, before its last line or a printed draft.
- When the form ends by `q`, Ctrl-C or a signal, a draft that has gone, is damaged or no longer holds the form's entries is written again. After a signal there are 5 seconds for that, even if the terminal takes no output.
- If the draft can't be saved, the form says so and tries again at each edit or move. If it still can't at the end, it prints the draft and exits with 1, even after a signal.
