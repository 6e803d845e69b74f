# Reviews

## 2027-01-09, of commit 33aa622

**No bug was found.**

### What was tried

The built site was run in Chromium, with real keys and clicks.

- **The figures.** On 450 drawn blocks, many with landings, a common floor or entries at the ends of their ranges, the page matched a model that was written for this review. That covered the advice, each card, each dividing floor, the whole job's results and its worst row, and each notice's cars, stops and line. The model shares the wait's formula, so this doesn't show that the formula is right.
- **One entry at a time,** in that model, on about 700 blocks. Another car, more room or speed, quicker doors, fewer people or a longer peak never made the advice worse. In 198 with a queue, no peak that the verdict would name was a minute too long, where that could be entered.
- **The form.** About 1,450 random steps in two tabs lost no entry and kept no refused one. They typed settings, floors and landings, closed the lists, restored, undid and reloaded. Oddly written numbers, an old saved block, damaged saves, full storage and the slider's gap were tried too.
- **Printing.** Each notice and the whole job's table, with 80 floors and ten cars, made a PDF of one A4 sheet either way round. In dark mode, a notice printed dark on white.
- **The largest block** took about 0.3 s a key, and played at 60 frames a second. Nothing overflowed at five widths from 320 to 1,100 pixels.

### For the owner to decide

These follow README.md, but could hurt someone. Each starts from the example.

1. **Closing a car can cut off the common floor, while the page says that it makes no difference.** Empty floor 1, make it the common floor, and give cars A to D a lowest landing of 2. The page says "it makes no difference which is closed", and has no table of the whole job. But with E closed, no car reaches floor 1, and only the notice says so. Should the verdict or the table warn of it?
2. **A notice can name a car for the common floor, and leave that floor out of the car's stops.** In that block, close A. The zones' notice says "For floor 1, take car E.", while D and E's box reads "Stops at G, 22, 23, …". A resident may not know which to believe. This is README.md's open question.
3. **Restoring the example twice loses the block.** Enter 33 floors, restore the example, click floor 30 in the chart, and restore again, all within ten seconds. The one Undo that's left brings back the example divided above floor 30, and the 33 floors are gone. A single restore is also final after ten seconds, even if a dialog was open meanwhile. Should the last block be kept for longer?
4. **A car can stand idle while a queue grows.** Give car A floors 10 to 30. The advice leaves A idle, with a queue of 72 people, though it opens on half of the block. Likewise, six cars in three zones get no advice at all.
5. **On an uneven tower, the advice can be the slower option.** Put 60 residents on each of floors 1 to 15 and 8 on all the rest, with 20% leaving and 4 s for one person in or out. The estimates advise all floors, at about 44 s against the zones' 45 s. The program's own simulation gives 56 s against 48 s. The page warns of this only under "How it's worked out".
6. **Full-width digits, as a Chinese keyboard may type them, are refused in the form.** "３３" is refused as the number of floors, with the usual message, though the list of floors takes "１２" as 12.

## 2027-01-09, second review, of commit eec8167

**One bug was found, in printing the page itself.** No wrong estimate, advice or notice was found.

### The bug

**Printing the page cuts off the table of figures, in the middle of a number.**

- **Input.** Open the example, and print it from the browser with no notice open. This was seen in Chromium's PDF, on upright A4 with the default margins, with or without background graphics.
- **The right answer.** "The figures" has all ten columns, with the numbers that the screen shows. README.md only promises that the notices and the whole job's table will print, but this is the only way to put the comparison on paper, and no owner would want a number changed by it.
- **What it did.** The table runs off the right of the sheet. "Round trip", "A car every" and "Result", which has each group's wait or queue, are missing. "Highest stop" keeps only its first digit, so 37.0 prints as 3, and 19.8 as 1. Each cell also repeats its heading, as in "People leaving436.8". Letter paper loses the same three columns.
- **Turning the sheet sideways** gives the whole table, but spoils other parts. The entry "One person in or out" is cut off, and the play bar, a note and the dividing chart are printed over the towers.

### What was tried

The built site was run in Chromium, on what the first review doesn't list.

- **The wait's formula,** against a person-by-person simulation that was written for this review. It has the page's rule for answering calls, but not its formula. There were 100 drawn blocks of 30 to 50 floors, with refuge floors, empty podiums and thinly settled tops. All 348 waits were from 0.82 to 1.19 times the simulation's. All 508 capacities were within 0.4% of those from drawn carloads.
- **The controls outside the form.** About 2,000 random steps mixed entries with playing, seeking, the dividing chart and slider, the trips' tabs, sorting, the whole job's rows and the notice's closed car. After every fourth, the results matched a freshly loaded tab's. Nothing panicked.
- **The towers,** at 201 moments in each of four blocks. The dots added up to the number waiting, and cars opened only at their own doors.
- **The browser.** Going Back after another tab's entry, a frozen tab, blocked or cleared storage, three other locales, composed text, the browser's own undo, a double click on Restore, and touch all worked. No toast was printed on a notice.

### For the owner to decide

Each starts from the example.

1. **Should the charts show without background colors?** Printed that way, which is the browser's default, the dividing chart is empty, the round trips' bars and the legends' colors are gone, and the verdict is pale gray. In high-contrast mode, the screen too loses that chart's columns, the legends' colors and every bar but the picked one.
2. **A floor's corrected number can be lost.** In the list of floors, type 250 for floor 25 and press Enter. Correct it to 20, and press Escape. The field stays red while it holds 20, so Escape abandons it, as README.md says. Floor 25 stays empty, and so gets no car. Done keeps the 20, and so does Escape if Tab was used in place of Enter. Should the mark go as soon as the number is valid?
3. **"Worst" marks one car when several are as bad.** Enter 8 cars and 60 residents a floor. Let A and B open up to floor 20, C from 21 up, and D on odd floors. Six rows have a queue of 79 people that clears in 5 min 48 s, and only A's is marked. That follows README.md, but the printed table doesn't say that it's a tie, and a manager may prepare for just that closure.
