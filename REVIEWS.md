# Reviews

## 2027-01-09, at 2099159

Sites are meters east and south, and rates are in m³ a day.

### Bugs

**1. The water cut is up to 12 points too high after an injector near the boundary is stopped.**

- Input: in the Textbook pair, put I1 at 160, 40 with rate 1,000, and P1 at 160, 270 with rate 150. Hold I1 at 0 from 5y 0m. Read P1's cut at 15y 4m.
- Right answer: 35%, to within 5 points. Two separately written models of the same flow give 35.0% and 34.8%. The page's own markers agree: P1 captures 20 in that year, of 1,000 m³ each, and pumps 54,800 m³, which is 36%. README.md allows more than 5 points only with six or more producers, or with dozens of thin bands. This plan has two wells and one change of rate.
- The page reads **47%**, with no warning. It also reads 47% at 15y 0m, where the truth is 37%, and 40% at 16y 0m, where it's 31%. The Oil chart has 26.2 thousand m³ of water from 14y to 15y, where the truth is 20.3, though the running totals stay within their 3%.
- It isn't only in a corner. With I1 at 1,000, 60 and rate 1,000, held at 0 from 7y 0m, and P1 at 1,000, 340 with rate 300, the page reads **61%** at 15y 4m, and the truth is 51%. Of 163 drawn pairs whose injector was within 100 m of the boundary and was stopped or cut back, 25 were over 5 points off. None of 231 steady pairs there was over 3.1.

**2. A replaced plan is lost after 1,000 more edits, though the page promised that Undo would bring it back.**

- Input: change an example, choose Examples, Empty field, and agree to Replace. Add an injector, click its keyframe, and nudge it right and left 1,050 times in all. Each repeat of a held arrow key is a step, so that's about 35 seconds of holding one. Then press Undo until it's disabled.
- Right answer: the replaced plan comes back. The dialog says "Undo can bring it back until this tab is closed or reloaded", and README.md says the same of all edits. Neither gives a limit.
- Undo stops after 1,000 steps, at the new plan's lone injector. The replaced plan is gone, and nothing says so.

### For the owner to decide

- **Another tab also breaks that dialog's promise.** Replace your plan in one tab, and nudge a well in a second. Neither tab can now bring the plan back. README.md says that this clears Undo, but the dialog doesn't.
- **A hold on a ramp is awkward to move earlier.** In Phased development, hold P3 at 150 from 10y 0m. It also gains 255 at 9y 9m and 258 at 9y 11m, as README.md explains. The held keyframe then can't be dragged left at all. Type 9y as its time, and P3 runs at 258 from 9y 11m to the end, where someone asking "and a year sooner?" expects 150. Holding again from the earlier time does work.
- **An open producer can show a cut equal to the limit.** In Five-spot with a limit of 70, P1 shows 70% from 16y 11m to 17y 2m, and closes at 17y 3m. The limit goes by the unrounded cut, as its ticket asked. README.md said that this was proved never to happen, and is corrected.
- **A file with a misspelled name opens as an empty field.** Change `"wells"` to `"Wells"` in a plan's file, and it opens with no wells and no message.

### Also tried, with nothing found

All of this was on the built page in Chromium.

- 270 drawn plans of up to 15 wells, with rows of wells, wells on the edge, rates of 0 to 2,000, shutdowns and limits. Every arrival, every month's cut and every half year's totals were compared with a separate model. One plan showed bug 1, and the rest kept to README.md's bounds.
- README.md's gap of water that goes unseen among twelve producers, on eleven plans. None broke a bound. Its gap of a keyframe added on a ramp is real but small: one on P3 at 8y 4m in Phased development takes its oil at 8y 0m from 308.3 to 307.5.
- Holds with 18 odd entries, by double click, during play, on a ramp, one after another, at 20y 0m and at a phone's width.
- Files that were cut short, empty, doubled or began with a byte order mark, a saved plan that was cut short, and replacing a plan and undoing that.
- Five plans of 20 wells at the limits, with up to 1,168,800 markers. They took 12 to 35 seconds on a busy machine, and every report then scrubbed promptly.
