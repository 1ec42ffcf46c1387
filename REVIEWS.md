# Reviews

## 8 January 2027, at 2470943
I found one bug, which needs a rare event. I found no wrong verdict, room or declared volume.

I ran the built program on a terminal, and tried:
- README.md's walk-through, and `f` twice, with a 0, with a refused number, against a machine that's promised the other way, and during a question.
- 400 runs of random keys on days of 23, 24 and 25 hours, against a model that I wrote from NOTES.md. The drafted powers, and whether `s` saved, agreed every time.
- `c` into and out of clock changes in four time zones, and over a year's end.
- Drafts that were cut short or edited, declarations that were edited, a draft that can't be saved, links, a second form, and files replaced while the form was open.
- Long names and names with control characters, screens from 1×1 to 200×50, and 2,000 machines, where entering the levels, `f` and `s` took 0.3 s together.

### Bugs
**1. If the station's folder is replaced while a form is open, a second form can open on it, and its entries are lost without a warning.**

Input, with a copy of the example in `st`, and `--date 2027-02-01` for both forms:
1. Open form A on `st`. Enter the levels 1,000,000 and 1,400,000, and 5 MW of pumping on Unit 1 at 00:00.
2. Replace the folder, as restoring a backup would: `mv st st.old; cp -r st.old st`.
3. Open form B on `st`. On the same pumping, type `7`, `f` and `q`. The draft now has 7 MW in all 24 hours.
4. Press `q` in A.

Right answer: B is kept out, or A stops writing to that folder, or someone is told. NOTES.md says that only one form can be open on a station's folder, and rule 6 that entries aren't lost without my being told.

What it did: B opened while A was still working on `st`. At its `q`, A wrote its own entries over B's, printed only "Mon 1 Feb 2027: Not declared", and exited with 0. The draft had 5 MW at 00:00, and 0 after it.

### For the owner to decide
I saw each of these, and each may be what you want. Those that could hurt most come first.

1. **`c` takes the previous declaration on trust.** It says just "Carried over from Sun 31 Jan 2027." in all of these cases. Should it warn, or refuse?
   - That day's own form says "Declaration is out of date", because its upper level was corrected from 1,000,000 to 800,000 and not declared again. The new day starts from 1,000,000.
   - The declaration has another station's name.
   - 150 MW of generation was added to it by hand, so its final volumes no longer follow from its powers.
   - Four of its hours, or all but the last, were removed. Those hours get 0.
2. **A `y` can replace a declaration that appeared after the question.** With "Replace the declaration?" on the screen, I put another declaration in place of the one that it was asking about. `y` overwrote that without asking again. NOTES.md says that the form asks again if "a different declaration has appeared that it didn't mention", which can be read either way.
3. **Any change to the station file ends undo, even for the `f` just before it.** I filled 0 over a day of 40 MW, and changed only the station's name. `u` said "There's nothing to undo.", and the 40s were gone from the draft. An `f` can also bring this on itself: if a machine has gone from the file, filling 0 over its last entries moves the form to the new station within a second. NOTES.md allows both, but rule 10 has no exception.
4. **A declared day whose draft has gone opens blank,** as "Declaration is out of date". No key loads that day's own declaration, so changing one hour means entering the day again.
5. **More than a power can drop out of a draft unnoticed.** With an inflow of -20,000 removed by hand, it read as 0, and the form said "Every promise can be kept." With a machine removed, all of its powers read as 0.
6. **A link that leads out of the folder stops the form from opening,** whether it's `station.json`, `drafts/` or `declarations/`. So declarations can't go to a shared outbox that way. It says "access is denied", with advice on package.stet that a planner can't use. A link to the folder, or within it, works.
7. **A reserve above the upper lake's maximum is blamed on the pumping.** With 5,000,000 at the example station, it says "the plan doesn't pump enough", though no pumping could meet it.
8. **The time zones are built into the program.** If the rules for summer time change, it needs building again with newer ones, and won't say so. Its copy (2026f) and an older one (2025b) already differ by an hour for Havana this winter. The days that I tried in Zurich were right.
