# Notes

## Rules that must always hold
1. A declaration is saved only if both lakes stay within their limits all day and the upper lake ends with its reserve, however much of the open standby and the day's own standby the grid calls.
2. No machine pumps and generates in the same hour, even if its standby is called, and none is declared above its rating.
3. The water that leaves one lake arrives in the other, to the cubic metre.
4. A day that can be kept is never refused. One that can't is refused with its first broken promise. A promise that's named really adds to the breach, and the inflow alone is blamed only when withdrawing promises couldn't mend that hour's breach.
5. I can trust the room beside a field: using all of it breaks nothing, and one more would.
6. What's declared is what I entered. No entries are lost without my being told, even those in a draft that this form didn't write.
7. A day that has begun is never declared without my `y`.
8. A day that's just been carried over starts with exactly the lowest and highest volumes with which the previous declaration ends, in both lakes.
9. `f` changes no earlier hour, no other machine and no other service.
10. One `u` undoes all that one `f` changed, including a number that it entered, until the form closes or takes up a changed station.
11. Digits on either side of a key that the form doesn't use never become one number unless I remove the slip.
12. A day that was carried over warns whenever the previous declaration ends with volumes that the day neither starts from nor has accepted.

## Other rules
- Water is in whole m³, and power in whole MW. A volume is at most 999,999,999 m³, a power 9,999 MW, an inflow ±9,999,999 m³/h, and a machine moves 1 to 999,999 m³ per MWh.
- The lakes' limits and the machines come from the station file, which the form neither changes nor locks.
- A level is the lake's volume at the start of the day, if none of the open standby is called. Both have to be typed or carried over for each day, and be within the limits. The other fields start at 0.
- The open standby is the water that the grid may still call down from the upper lake before the day starts. "All standby called" includes it everywhere, and "the schedule alone" leaves it out.
- The reserve is the least that the upper lake must hold at the day's end, even with all standby called. It may be lower during the day. Every field's room, and `m`, respect it.
- Inflow is one steady rate for each lake. It's net, so a lake that feeds a river may have a negative one.
- A lake may stand exactly at a limit. Nothing spills, so inflow that would overfill a lake breaks the plan.
- One machine may pump while another generates.
- Standby is extra generation only, so a machine that pumps can't also be on standby. Generation and standby together count against the turbine's rating.
- An entry that would run a machine both ways is refused. One that exceeds a rating or the water is taken and flagged, so that a day can be filled in in any order.
- Standby gives way before the schedule, and later machines in the station file before earlier ones.
- Within an hour, a rating is reported first, then the schedule, and then standby, with the upper lake before the lower. Standby is only named if the schedule alone would respect that limit, and is then named before any generation. The machine that's named is the first that adds to the breach and would still pass the limit if the machines after it withdrew that service.
- If no promise in the first broken hour adds to the breach, the earlier ones that move that lake toward that limit are imagined withdrawn, each whole: the latest hour first, an hour's standby before its generation, and later machines first. Standby is among them only if the schedule alone would respect the limit. The first that brings the lake back to its limit, at the end of the broken hour, is named with its own hour, and `b` and a refused `s` select it. The explanation gives the broken hour, which keeps the `!`. If they all aren't enough, the inflow is blamed.
- If calling the open standby passes a limit at the day's start, that's reported after any fault in the levels, upper lake first. It's never imagined withdrawn. Where an hour breaks only with standby called and no promise is named, the plan "doesn't offset the open standby". In both cases `b` and a refused `s` select it.
- The reserve is reported only when every other limit holds. Its shortfall and promise are found as for the upper lake's minimum in the last hour, which gets the `!`. If no promise is named, the plan "doesn't pump enough", and `b` and a refused `s` select the reserve.
- While a day can't be kept, a field's room covers only the limits that the field bears on, so it may not mend the whole day. Using it takes no lake or machine further past a limit, and one more would. A rise is offered even if it's too small to mend those limits, but a cut only if it mends them all: otherwise a power shows `none`, or `+0` if it's at 0, and `m` is refused.
- A volume that's so far out that its digits don't fit the screen shows as `!too high` or `!too low`.
- A number may have a sign, and commas between its thousands. One with anything else in it, such as 12.5 or 12,5, is refused. It's always the field's new value, so `+40` enters 40 and doesn't add it.
- Ctrl-H is Backspace, and Ctrl-J is Enter unless it comes straight after one, as in CR LF. Alt with a letter counts as Esc and then that letter.
- A key that the form doesn't use puts a `?` in a number that's being typed, and otherwise does nothing. Ctrl-L, Ctrl-Z and resizing leave the number alone. The mouse is left to the terminal.
- Tab and Shift-Tab go round the machines. Above the hours, they go forward and back through the fields.
- `s` and `q` first enter a number that's being typed, and do nothing more if it's refused. Ctrl-C and signals drop it.
- `f` copies the selected power, even a 0, over the same machine's and service's in every later hour, and says how many of those it changed. Nothing is cut to fit, the levels needn't be in, and the selection stays. An `f` that changes nothing leaves nothing to undo.
- In a power, `f` first enters a number that's being typed, and does nothing more if it's refused. Above the hours it's refused, or is a slip, like `m`, while a number is being typed.
- If filling would run the machine both ways in a later hour, `f` fills none and names the first such hour. A number that it has entered stays. A 0 can always be filled.
- Undo, even of an `f`, ends when the form closes or takes up a changed station.
- The key help takes one line at 80 columns.
- The next day and its hours go by the station's time zone, so a day may have 23 or 25 hours. The date is fixed when the form opens, and `--date` may name a past one.
- `c` fills the whole form from the previous day's declaration, as read at that key press, even if that day's draft has changed since. The levels are its final volumes with no standby called, the open standby is the gap between its upper lake's final highest and lowest, and the inflows and the reserve are copied. Nothing is cut to fit.
- Powers are carried by machine name and clock hour. A machine that the declaration lacks gets 0. So does an hour that its day didn't have, which is named, even if no power was carried. An hour that its day had twice gives its first, and one that the new day has twice is filled twice. A machine that has gone is left out, and named if it had any power.
- If the form has entries, `c` asks for a `y` first, and reads the declaration again at the `y`. One `u` undoes it all. If the declaration is missing, unreadable or damaged, the form says so, asks nothing and changes nothing. While a number is being typed, `c` is a slip, like `m`.
- For that question, a form whose entries have all been undone has none.
- A declaration is damaged if it isn't JSON with just a declaration's fields, is for another date, or doesn't have each of that day's hours exactly once, in order. If it's from before a change of the station's time zone, they have to run from 00:00 to 23:00, an hour apart. It's also damaged with a machine twice or both ways in an hour, or with final volumes that are out of range, reversed, or a different distance apart in the two lakes.
- `c` trusts a declaration's station name, volumes and machines. A machine that's missing from some hours gets 0 there, without a word.
- `c` goes by the machines in the station file at that key press. If the file can't be read or has another time zone, it goes by those on the form.
- A carried day's draft remembers the final volumes that it last accepted, and its declaration doesn't. The warning of rule 12 gives the levels and the open standby that `c` would, and changes no entry or verdict. There's none if the draft remembers no volumes, or the previous declaration is missing, unreadable or damaged.
- `c` accepts the volumes that it carries. Undoing it goes back to those that were accepted before it, even if the day was declared in between. Undoing any other change leaves them alone.
- An `s` that saves accepts the previous day's volumes, unless they were first read at that key press. The form then warns of them, and another `s` accepts them.
- When a declaration replaces one with other final volumes, or with none that can be read, the form says to check the next day if that has a draft or a declaration, or if it can't tell.
- The open standby and the reserve lie between the lower lake and the first hour. Enter from the lower inflow skips them, and `m` is refused in them, as in a level.
- The declaration is JSON. It has `open_standby_m3` and `reserve_m3` only when they aren't 0, and a draft or a declaration without them reads as 0.
- Replacing a different declaration takes a `y`. So does declaring a day that has begun, which is from the start of its first hour in the station's time zone, by the clock at the key press. If both apply, one question says both. A day that can't be kept is refused with no question.
- Everything is checked again at the `y`, which only agrees to what was asked. If the day has begun since the question, or a different declaration has appeared that it didn't mention, the form asks again.
- The form never withdraws a saved declaration, since it may have been sent. Later edits, or a change to the station, leave it in place. It's marked as out of date unless `s` would save the same text now.
- The station file, the declaration and, for a carried day, the previous day's are read again every second, at each `s` and `y`, and for the last line. Rules 1 and 2 go by what's read at the key press. If the station has changed, the form says so, and entries and the selection stay with their machine's name. If the selected machine has gone, the first is selected.
- The form shows a warning, and nothing is declared, while the station file or the day's own declaration can't be read, or the station has another time zone or lacks a machine that has entries. A number that's being typed counts as an entry.
- Before replacing a draft whose bytes differ both from what it last loaded or saved and from what it's saving, the form copies it to the first unused `drafts/DATE.kept-N.json`, even if it's damaged. If it can't be read or copied, it's left alone and the save has failed. Trying a failed save again makes no second copy.
- The screen names the latest kept draft until the form ends. All that the form kept are then named, before its last line or a printed draft.
- A draft that's damaged, or has entries for a machine that's gone, stops the form from opening and is left alone. A power that someone removes from a draft by hand may read as 0.
- If the draft can't be saved, the form says so and tries again at each edit or move. If it still can't at the end, it prints the draft and exits with 1, even after a signal.
- When the form ends by `q`, Ctrl-C or a signal, a draft that has gone, is damaged or no longer holds the form's entries is written again. After a signal there are 5 seconds for that, even if the terminal takes no output.
- A day in which nothing was ever entered gets no draft, and its form leaves alone one that someone else puts there. An entry that was undone counts as entered.
- `q` exits with 0 whether or not the day was declared, and the last line says which. If the last try at writing the declaration failed, it says that instead.
