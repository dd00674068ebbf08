# Reviews

## 2027-01-09, at 2099159

Sites are meters east and south, and rates are in m³ a day.

### Bugs

**1. The water cut is up to 12 points too high after an injector near the boundary is stopped.**

- Input: in the Textbook pair, put I1 at 160, 40 with rate 1,000, and P1 at 160, 270 with rate 150. Hold I1 at 0 from 5y 0m. Read P1's cut at 15y 4m.
- Right answer: 35%, to within 5 points. Two separately written models of the same flow give 35.0% and 34.8%. The page's own markers agree: P1 captures 20 in that year, of 1,000 m³ each, and pumps 54,800 m³, which is 36%. README.md allows more than 5 points only with six or more producers, or with dozens of thin bands. This plan has two wells and one change of rate.
- The page reads **47%**, with no warning. It also reads 47% at 15y 0m, where the truth is 37%, and 40% at 16y 0m, where it's 31%. The Oil chart has 26.2 thousand m³ of water from 14y to 15y, where the truth is 20.3, though the running totals stay within their 3%.
- It isn't only in a corner. With I1 at 1,000, 60 and rate 1,000, held at 0 from 7y 0m, and P1 at 1,000, 340 with rate 300, the page reads **61%** at 15y 4m, and the truth is 51%. Of 163 drawn pairs whose injector was within 100 m of the boundary and was stopped or cut back, 25 were over 5 points off. None of 231 steady pairs there was over 3.1.

**2. A replaced plan is lost after 1,000 more edits, though the page promised that Undo would bring it back.**

- Input: change an example, choose Examples, Empty field, and agree to Replace. Add an injector, click its keyframe, and nudge it right and left 1,050 times in all. Each repeat of a held arrow key is a step, so that's about 35 seconds of holding one. Then press Undo until it's disabled.
- Right answer: the replaced plan comes back. The dialog says "Undo can bring it back until this tab is closed or reloaded", and README.md says the same of all edits. Neither gives a limit.
- Undo stops after 1,000 steps, at the new plan's lone injector. The replaced plan is gone, and nothing says so.

### For the owner to decide

- **Another tab also breaks that dialog's promise.** Replace your plan in one tab, and nudge a well in a second. Neither tab can now bring the plan back. README.md says that this clears Undo, but the dialog doesn't.
- **A hold on a ramp is awkward to move earlier.** In Phased development, hold P3 at 150 from 10y 0m. It also gains 255 at 9y 9m and 258 at 9y 11m, as README.md explains. The held keyframe then can't be dragged left at all. Type 9y as its time, and P3 runs at 258 from 9y 11m to the end, where someone asking "and a year sooner?" expects 150. Holding again from the earlier time does work.
- **An open producer can show a cut equal to the limit.** In Five-spot with a limit of 70, P1 shows 70% from 16y 11m to 17y 2m, and closes at 17y 3m. The limit goes by the unrounded cut, as its ticket asked. README.md said that this was proved never to happen, and is corrected.
- **A file with a misspelled name opens as an empty field.** Change `"wells"` to `"Wells"` in a plan's file, and it opens with no wells and no message.

### Also tried, with nothing found

All of this was on the built page in Chromium.

- 270 drawn plans of up to 15 wells, with rows of wells, wells on the edge, rates of 0 to 2,000, shutdowns and limits. Every arrival, every month's cut and every half year's totals were compared with a separate model. One plan showed bug 1, and the rest kept to README.md's bounds.
- README.md's gap of water that goes unseen among twelve producers, on eleven plans. None broke a bound. Its gap of a keyframe added on a ramp is real but small: one on P3 at 8y 4m in Phased development takes its oil at 8y 0m from 308.3 to 307.5.
- Holds with 18 odd entries, by double click, during play, on a ramp, one after another, at 20y 0m and at a phone's width.
- Files that were cut short, empty, doubled or began with a byte order mark, a saved plan that was cut short, and replacing a plan and undoing that.
- Five plans of 20 wells at the limits, with up to 1,168,800 markers. They took 12 to 35 seconds on a busy machine, and every report then scrubbed promptly.

## 2027-01-09, second review, at cbfb81b

The code is the same as in the review above, so its two bugs are still open.

### Bugs

**3. After a time is typed, a drag can move a different keyframe from the one that was grabbed.**

- Input: in Phased development, click P1's track and *Add keyframe at 10y 0m*. Type 17y as that keyframe's time, and don't press Enter. With the mouse, drag P1's step at 14y 0m two years to the left.
- Right answer: 330 at 0y 0m, the step to 180 at 12y 0m, and 330 at 17y 0m. A drag moves what was grabbed, and that's the result if Enter is pressed first, or if a finger does the dragging.
- The step **stays at 14y 0m**, and the keyframe that was just typed goes from 17y 0m to **15y 0m**. The grabbed step keeps the focus, and there's no message. The wrong schedule is saved, though Undo takes it back.
- It needs a typed time that passes another keyframe. For a second case, in the example as it comes, type 6y as the time of I1's first keyframe, and drag its 300 at 4y 0m to the left. That one stays, and the 130 goes from 6y 0m to 4y 1m.

**4. The water cut is also 11 points too high after an injector well inside the field is stopped.** This may be bug 1 again. It's here because a fix for injectors near the boundary wouldn't be enough.

- Input: in the Textbook pair, make the rock 5 m thick, with 10% porosity, 20% water at start and 30% oil left behind. Put I1 at 1,160, 820, which is 380 m from the boundary, with rate 1,450, and hold it at 0 from 0y 4m. Put P1 at 1,110, 690 with rate 45. Read P1's cut at 15y 5m.
- Right answer: 14%, to within 5 points. A separately written model gives 13.7%. The page's own markers agree: P1 captures 17 in that year, of 125 m³ each, and pumps 16,400 m³, which is 13%. Neither of README.md's exceptions covers two wells and one change of rate.
- The page reads **25%**, with no warning. Of 422 drawn pairs whose injector was at least 300 m inside and was stopped, 7 were over 5.5 points off. All seven read too high, and were in rock 5 m thick.

### Also tried, with nothing found

All of this was on the built page in Chromium.

- 553 more drawn plans against that model, with wells that cycle on and off, brief slugs of water, producers by the boundary, limits, and rates of 1 beside rates of 2,000. Two with slugs had cuts too high as in bug 4. No arrival was early or too late, and the totals and recovery kept to their bounds. The 113 cycling plans try README.md's gap of thin bands, and their worst cut was 3.6 points off.
- Sources and Sweep on 76 of those plans, against the model with three times the markers. The counts agreed to within sampling, and the swept area was at most 3.8 ha less.
- 2,950 random clicks, drags, keys and entries, with no error. After every 50, all four reports and the fields were the same as after a reload.
- Entries left in a field while something else is pressed, double clicks on the buttons that add and remove, keys during a drag and under a dialog, and 37 odd rates and times.
- Full storage, which the page warns of, the reports with 8 injectors and 12 producers, and 4,800 keyframes, which took 4 seconds.
