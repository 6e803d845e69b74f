# Reviews

## 2027-01-09, of commit 33aa622

**No bug was found.**

### What was tried

The built site was run in Chromium, with real keys and clicks.

- **The figures.** On 450 drawn blocks, many with landings, a common floor or entries at the ends of their ranges, the page matched a model that was written for this review. That covered the advice, each card, each dividing floor, the whole job's results and its worst row, and each notice's cars, stops and line. The model shares the wait's formula, so this doesn't show that the formula is right.
- **One entry at a time,** in that model, on about 700 blocks. Another car, more room or speed, quicker doors, fewer people or a longer peak never made the advice worse. In 198 with a queue, no peak that the verdict would name was a minute too long, where that could be entered.
- **The form.** About 1,450 random steps in two tabs lost no entry and kept no refused one. They typed settings, floors and landings, closed the lists, restored, undid and reloaded. Oddly written numbers, an old saved block, damaged saves, full storage and the slider's gap were tried too.
- **Printing.** Each notice and the whole job's table, with 80 floors and ten cars, made a PDF of one A4 sheet either way round. In dark mode, a notice printed dark on white.
- **The largest block** took about 0.3 s a key, and played at 60 frames a second. Nothing overflowed at five widths from 320 to 1,100 pixels.

### For the owner to decide

These follow README.md, but could hurt someone. Each starts from the example.

1. **Closing a car can cut off the common floor, while the page says that it makes no difference.** Empty floor 1, make it the common floor, and give cars A to D a lowest landing of 2. The page says "it makes no difference which is closed", and has no table of the whole job. But with E closed, no car reaches floor 1, and only the notice says so. Should the verdict or the table warn of it?
2. **A notice can name a car for the common floor, and leave that floor out of the car's stops.** In that block, close A. The zones' notice says "For floor 1, take car E.", while D and E's box reads "Stops at G, 22, 23, …". A resident may not know which to believe. This is README.md's open question.
3. **Restoring the example twice loses the block.** Enter 33 floors, restore the example, click floor 30 in the chart, and restore again, all within ten seconds. The one Undo that's left brings back the example divided above floor 30, and the 33 floors are gone. A single restore is also final after ten seconds, even if a dialog was open meanwhile. Should the last block be kept for longer?
4. **A car can stand idle while a queue grows.** Give car A floors 10 to 30. The advice leaves A idle, with a queue of 72 people, though it opens on half of the block. Likewise, six cars in three zones get no advice at all.
5. **On an uneven tower, the advice can be the slower option.** Put 60 residents on each of floors 1 to 15 and 8 on all the rest, with 20% leaving and 4 s for one person in or out. The estimates advise all floors, at about 44 s against the zones' 45 s. The program's own simulation gives 56 s against 48 s. The page warns of this only under "How it's worked out".
6. **Full-width digits, as a Chinese keyboard may type them, are refused in the form.** "３３" is refused as the number of floors, with the usual message, though the list of floors takes "１２" as 12.
