# Reviews

## 8 January 2027, at 2470943
I found one bug, which needs a rare event. I found no wrong verdict, room or declared volume.

I ran the built program on a terminal, and tried:
- README.md's walk-through, and `f` twice, with a 0, with a refused number, against a machine that's promised the other way, and during a question.
- 400 runs of random keys on days of 23, 24 and 25 hours, against a model that I wrote from NOTES.md. The drafted powers, and whether `s` saved, agreed every time.
- `c` into and out of clock changes in four time zones, and over a year's end.
- Drafts that were cut short or edited, declarations that were edited, a draft that can't be saved, links, a second form, and files replaced while the form was open.
- Long names and names with control characters, screens from 1×1 to 200×50, and 2,000 machines, where entering the levels, `f` and `s` took 0.3 s together.

### Bugs
**1. If the station's folder is replaced while a form is open, a second form can open on it, and its entries are lost without a warning.**

Input, with a copy of the example in `st`, and `--date 2027-02-01` for both forms:
1. Open form A on `st`. Enter the levels 1,000,000 and 1,400,000, and 5 MW of pumping on Unit 1 at 00:00.
2. Replace the folder, as restoring a backup would: `mv st st.old; cp -r st.old st`.
3. Open form B on `st`. On the same pumping, type `7`, `f` and `q`. The draft now has 7 MW in all 24 hours.
4. Press `q` in A.

Right answer: B is kept out, or A stops writing to that folder, or someone is told. NOTES.md says that only one form can be open on a station's folder, and rule 6 that entries aren't lost without my being told.

What it did: B opened while A was still working on `st`. At its `q`, A wrote its own entries over B's, printed only "Mon 1 Feb 2027: Not declared", and exited with 0. The draft had 5 MW at 00:00, and 0 after it.

### For the owner to decide
I saw each of these, and each may be what you want. Those that could hurt most come first.

1. **`c` takes the previous declaration on trust.** It says just "Carried over from Sun 31 Jan 2027." in all of these cases. Should it warn, or refuse?
   - That day's own form says "Declaration is out of date", because its upper level was corrected from 1,000,000 to 800,000 and not declared again. The new day starts from 1,000,000.
   - The declaration has another station's name.
   - 150 MW of generation was added to it by hand, so its final volumes no longer follow from its powers.
   - Four of its hours, or all but the last, were removed. Those hours get 0.
2. **A `y` can replace a declaration that appeared after the question.** With "Replace the declaration?" on the screen, I put another declaration in place of the one that it was asking about. `y` overwrote that without asking again. NOTES.md says that the form asks again if "a different declaration has appeared that it didn't mention", which can be read either way.
3. **Any change to the station file ends undo, even for the `f` just before it.** I filled 0 over a day of 40 MW, and changed only the station's name. `u` said "There's nothing to undo.", and the 40s were gone from the draft. An `f` can also bring this on itself: if a machine has gone from the file, filling 0 over its last entries moves the form to the new station within a second. NOTES.md allows both, but rule 10 has no exception.
4. **A declared day whose draft has gone opens blank,** as "Declaration is out of date". No key loads that day's own declaration, so changing one hour means entering the day again.
5. **More than a power can drop out of a draft unnoticed.** With an inflow of -20,000 removed by hand, it read as 0, and the form said "Every promise can be kept." With a machine removed, all of its powers read as 0.
6. **A link that leads out of the folder stops the form from opening,** whether it's `station.json`, `drafts/` or `declarations/`. So declarations can't go to a shared outbox that way. It says "access is denied", with advice on package.stet that a planner can't use. A link to the folder, or within it, works.
7. **A reserve above the upper lake's maximum is blamed on the pumping.** With 5,000,000 at the example station, it says "the plan doesn't pump enough", though no pumping could meet it.
8. **The time zones are built into the program.** If the rules for summer time change, it needs building again with newer ones, and won't say so. Its copy (2026f) and an older one (2025b) already differ by an hour for Havana this winter. The days that I tried in Zurich were right.

## 8 January 2027, a second review, at 4667856
I found one more bug, which needs three rare events together. I found no wrong number on the screen or in a declaration. The code hasn't changed since the review above, so its findings still stand.

I ran the built program on a terminal, and tried what that review didn't:
- The numbers on the screen, for 300 random stations and days, up to the largest values, while scrolling and resizing. Each room and volume that was shown, whether the day could be kept, and the volumes in the 94 declarations agreed with a model of my own.
- About 50 odd ways to give a number: pastes, separators, invisible characters, the keypad and control keys.
- Station files in other encodings, cut short, or with repeated names, fractions or odd time zones. Odd folder names, a leap day, and dates from the year 0 to 9999.
- Four signals, Ctrl-C, and a terminal that closes or stalls, each with a draft that had gone and with one that couldn't be saved. Ctrl-Z, 60 kills during saves, and getting a day back from the printed draft.
- Forms left open over a real midnight, one with a question showing, and a machine derated during a question.
- 5,000 fills and as many undos, which took 3 to 5 ms each with 12 machines.

### Bugs
**1. If the terminal has stalled, a signal ends the form without writing a missing draft again, and the entries are lost.**

Input, with a copy of the example and `--date 2027-02-01`:
1. Enter the levels 1,000,000 and 1,400,000. Type `5` and `f` on Unit 1's pumping at 00:00.
2. Remove `drafts/2027-02-01.json`.
3. Make the terminal stop taking output, as a hung connection would. I stopped reading the pseudo-terminal, and sent Ctrl-L 100 times, 20 ms apart. Stopping its output with `tcflow` and sending one Ctrl-L does it too.
4. Send SIGTERM or SIGHUP.

Right answer: the draft is written again, as it is without step 3. NOTES.md says that a draft that has gone is written again when the form ends by a signal. The disk was sound, so the 5 seconds were plenty.

What it did: it wrote no draft, and died by the signal after 6 to 12 seconds. Standard error, when sent to a file, had "stopped: the grace period after a signal ran out" and nothing about the entries. The day then opened blank. Without step 2, the draft survives.

### For the owner to decide
I saw each of these, and each may be what you want. Those that could hurt most come first.

1. **Declaring a day again doesn't flag the next day, which was carried from it.** I declared 1 February with just the levels above, carried it into the 2nd, and declared that with 30 MW of generation on Unit 1 all day. I then declared the 1st again, with 30 MW of standby on Unit 1 all day. The 2nd still says "Declared" and "Every promise can be kept.", though the same powers after a fresh `c` give "Can't keep 05:00". Should either day's form say that the two no longer meet?
2. **A draft that's restored while its form is open is overwritten without a word.** I filled 0 over a day's pumping and put a backup of the draft in place, and `q` wrote the zeros over it. A blank form does the same at its first entry. NOTES.md allows this, but a backup that was moved there is gone.
3. **After the clocks go forward, `c` leaves a gap at 02:00.** I carried 5 MW of standby in every hour from 27 March 2027 through the 28th. The 29th has 0 at 02:00, and says only "Carried over from Sun 28 Mar 2027." NOTES.md gives this rule. Should the form name the hour?
4. **Undo ends with the form.** After `c`, `y` and `q`, the replaced entries can't be had back: on reopening, `u` says "There's nothing to undo." Neither README.md nor NOTES.md says so.
5. **Input that's ignored can put a number in the wrong place, or join two.** The form takes over the mouse, but a click selects nothing, so clicking 05:00's generation and typing `40` entered 40 MW of pumping at 00:00. `3` Ctrl-U `40` enters 340, and `1` Shift-Tab `2` enters 12. The screen does show what's typed.
6. **A draft or a declaration that's itself a symbolic link can't be saved,** even if the link stays in the folder. It says "access is denied" or that the save failed, and leaves the linked file alone. That's an exception to point 6 of the review above.
