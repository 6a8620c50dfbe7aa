# Reviews

## 2027-01-09, at 2231d8d

I tried Undo twice over, in mid-drag, after a loss of the GPU and among the foreman's work; random
play with every tool, Cancel and Undo through all the weathers; a full list of orders; three hours of
the foreman alone; drags that end on a panel or in the help; pinches; dismissing and pointing at
notices; and 171 sizes of window. The page ran in Chromium, on the software GPU. The metal and the
salt always added up, Undo kept to its own stroke, and nothing panicked or stalled.

### Bugs, worst first

1. **A narrow window that's 560 pixels high or less loses its figures and the line's state, and the
   zoom buttons cover its tools.**
   - Input: open the page at 375 by 553 with a touch screen, which is a small upright phone with its
     browser's bars showing. It's the same at 360 by 512 and 320 by 454.
   - Right: the panels fit, as they do at 375 by 561. README.md says "Every window shows whether the
     line is open", and the ticket says that they fit every window.
   - Seen: the books run from x = 292 to 442, so their labels show but none of their figures, nor
     "Open". The page can't be scrolled to them. Zoom in and Zoom out lie over the labels of Plate
     and Repair and the top third of Undo. With a mouse, and at each height tried from 280 to 553,
     the books left the window at widths up to 400, and the zoom buttons covered the tools up to 540.

2. **After a notice is dismissed, the next refusal of that kind can go unexplained.**
   - Input: pause, and drag Scrape and then Wash along the deck and up a tower, until "The crew has
     all the orders that it can remember" shows. Close it with its ×. Within five seconds of when it
     appeared, choose Paint and make the same drag.
   - Right: a notice, since none is showing, and README.md says that the page says so when it refuses
     part of a drag.
   - Seen: the whole drag is refused, and no notice shows, then or later. A click with Zinc on an
     empty store is just as silent after its notice has been closed.

3. **Two notices of one kind can show at once.** This one is harmless.
   - Input: pause, click Zinc on the steel five times, rest the pointer on the notice for six seconds,
     and click the steel again.
   - Right: one notice. README.md says that "one notice of each kind shows at a time".
   - Seen: two that both read "The zinc has run out. Another block is on its way."

### For the owner to decide

None of these is clearly against a rule, but each could cost a player some work.

- **A double click with Scrape can't be undone, and nothing says so.** Double click at (95, 28), wait
  five seconds and press `U`. All 68 patches stay bare, no notice shows, and Undo is spent. Pressing
  `O` in the middle of a drag splits it too, and Undo then takes back only the later part.
- **The foreman can spoil an Undo that's still on offer.** With him on, drag Scrape from (100, 72) to
  (140, 72) at 10 s, and undo it at 29 s: 19 of its 323 patches are left, with the notice. Some were
  left in 6 of 24 tries after 15 or 19 seconds, and in none of 36 within 10 seconds.
- **The offer can lapse before the slip shows.** Behind 20 Repairs, a click with Scrape at 10 s first
  strips paint at 66 s. The 20 seconds also run while the help is open.
- **The foreman may paint steel that you're waiting to see dry.** Scrape and wash at (97, 97) at
  200 s, and wait for "Dry", as the help says. He paints it 19 seconds after the wash. He got there
  first in 5 of 15 such waits.
- **`O` does nothing while Shift is still held from pointing,** and nor does `U`.
- **In a short window a notice hides steel.** At 672 by 420 it covers both feet of the east tower.
