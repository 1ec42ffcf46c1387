# Notes

## Open questions
- **Is standby only extra generation?** It's taken to be, so a machine that pumps can't also be on standby: a call would make it do both. Standby that starts or sheds pumping isn't offered.
- **Does inflow vary through the day?** The spec asks for power by the hour, but not inflow. It's taken as one steady rate for each lake.
- **Where do the lakes' limits and the machines come from?** The planner doesn't enter them, so they're read from a station file that the form never changes.
- **What's a field's room while the day can't be kept?** The spec doesn't say. It's taken as what can be used without making any limit worse, so a cut that would mend one hour and break another isn't offered.
- **Should an earlier promise be named when the inflow breaks a later hour?** If the night's pumping leaves a lake nearly full and the inflow overfills it at noon, the form names noon and no promise. It could name the pumping instead.
- **Which of an hour's promises gives way first?** Standby is taken to give way before the schedule, and later machines in the station file before earlier ones.
- **May a day be declared once it has begun?** It may, with no warning, so a form that's left open past midnight declares today. It could refuse instead, or at the grid's deadline.
- **Should a declaration be withdrawn if the station changes and it can't be kept?** It's left in place, since it may have been sent, and only the form says that it's out of date. The station file isn't locked, so that includes an edit in the instant before the save.
- **What format does the grid want?** None is given, so the declaration is JSON.

## Rules that must always hold
1. A declaration is saved only if both lakes stay within their limits all day, whether the grid calls all of the standby power, some of it or none.
2. No machine pumps and generates in the same hour, even if its standby is called, and none is declared above its rating.
3. The water that leaves one lake arrives in the other, to the cubic metre.
4. A day that can be kept is never refused. One that can't is refused with its first broken promise.
5. I can trust the room beside a field: using all of it breaks nothing, and one more would.
6. What's declared is what I entered, and my entries aren't lost without my being told.

## Other rules
- Water is in whole m³, and power in whole MW. A volume is at most 999,999,999 m³, a power 9,999 MW, an inflow ±9,999,999 m³/h, and a machine moves 1 to 999,999 m³ per MWh.
- A level is the lake's volume at the start of the day. Both have to be typed for each day, and be within the limits. The other fields start at 0.
- Inflow is net, so a lake that feeds a river may have a negative one.
- A lake may stand exactly at a limit. Nothing spills, so inflow that would overfill a lake breaks the plan.
- One machine may pump while another generates.
- Generation and standby together count against the turbine's rating.
- An entry that would run a machine both ways is refused. One that exceeds a rating or the water is taken and flagged, so that a day can be filled in in any order.
- Within an hour, a rating is reported first, then the schedule, and then standby, with the upper lake before the lower. Standby is only named if the schedule alone would respect that limit, and is then named before any generation. The machine that's named is the first that adds to the breach and would still pass the limit if the machines after it withdrew that service.
- While a day can't be kept, a field's room covers only the limits that the field bears on, so it may not mend the whole day. Using it takes no lake or machine further past a limit, and one more would. A rise is offered even if it's too small to mend those limits, but a cut only if it mends them all: otherwise a power shows `none`, or `+0` if it's at 0, and `m` is refused.
- A volume that's so far out that its digits don't fit the screen shows as `!too high` or `!too low`.
- A number may have a sign, and commas between its thousands. One with anything else in it, such as 12.5 or 12,5, is refused. It's always the field's new value, so `+40` enters 40 and doesn't add it.
- Ctrl-H is Backspace, and Ctrl-J is Enter unless it comes straight after one, as in CR LF. Alt with a letter counts as Esc and then that letter.
- `s` and `q` first enter a number that's being typed, and do nothing more if it's refused. Ctrl-C and signals drop it.
- The next day and its hours go by the station's time zone, so a day may have 23 or 25 hours. The date is fixed when the form opens, and `--date` may name a past one.
- Replacing a different declaration takes a `y`. Later edits, or a change to the station, leave the saved one in place. It's marked as out of date unless `s` would save the same text now.
- The station file and the declaration are read again every second, at each `s` and `y`, and for the last line. Rules 1 and 2 go by what's read at the key press. If the station has changed, the form says so, entries and the selection stay with their machine's name, and earlier entries can no longer be undone. If the selected machine has gone, the first is selected.
- The form shows a warning, and nothing is declared, while either file can't be read, or the station has another time zone or lacks a machine that has entries. A number that's being typed counts as an entry.
- Only one form can be open on a station's folder.
- A draft that's damaged, or has entries for a machine that's gone, stops the form from opening and is left alone.
- If the draft can't be saved, the form says so and tries again at each edit or move. If it still can't at the end, it prints the draft and exits with 1.
- `q` exits with 0 whether or not the day was declared, and the last line says which. If the last try at writing the declaration failed, it says that instead.
