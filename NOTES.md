# Notes

## Open questions
- **Is standby only extra generation?** It's taken to be, so a machine that pumps can't also be on standby: a call would make it do both. Standby that starts or sheds pumping isn't offered.
- **Does inflow vary through the day?** The spec asks for power by the hour, but not inflow. It's taken as one steady rate for each lake.
- **Where do the lakes' limits and the machines come from?** The planner doesn't enter them, so they're read from a station file that the form never changes.
- **What format does the grid want?** None is given, so the declaration is JSON.

## Rules that must always hold
1. A declaration is saved only if both lakes stay within their limits all day, whether the grid calls all of the standby power, some of it or none.
2. No machine pumps and generates in the same hour, even if its standby is called, and none is declared above its rating.
3. The water that leaves one lake arrives in the other, to the cubic metre.
4. A day that can be kept is never refused. One that can't is refused with its first broken promise.
5. I can trust the room beside a field: using all of it breaks nothing, and one more would.
6. What's declared is what I entered, and my entries aren't lost without my being told.
