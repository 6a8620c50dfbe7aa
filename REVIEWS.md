# Reviews

Since these were written, the first review's three bugs and the second's first have been mended. So
have the double click with Scrape, and the foreman's stripping a new coat. The other points stand.

## 2027-01-09, at 2231d8d

I tried Undo twice over, in mid-drag, after a loss of the GPU and among the foreman's work; random
play with every tool, Cancel and Undo through all the weathers; a full list of orders; three hours of
the foreman alone; drags that end on a panel or in the help; pinches; dismissing and pointing at
notices; and 171 sizes of window. The page ran in Chromium, on the software GPU. The metal and the
salt always added up, Undo kept to its own stroke, and nothing panicked or stalled.

### Bugs, worst first

1. **A narrow window that's 560 pixels high or less loses its figures and the line's state, and the
   zoom buttons cover its tools.**
   - Input: open the page at 375 by 553 with a touch screen, which is a small upright phone with its
     browser's bars showing. It's the same at 360 by 512 and 320 by 454.
   - Right: the panels fit, as they do at 375 by 561. README.md says "Every window shows whether the
     line is open", and the ticket says that they fit every window.
   - Seen: the books run from x = 292 to 442, so their labels show but none of their figures, nor
     "Open". The page can't be scrolled to them. Zoom in and Zoom out lie over the labels of Plate
     and Repair and the top third of Undo. With a mouse, and at each height tried from 280 to 553,
     the books left the window at widths up to 400, and the zoom buttons covered the tools up to 540.

2. **After a notice is dismissed, the next refusal of that kind can go unexplained.**
   - Input: pause, and drag Scrape and then Wash along the deck and up a tower, until "The crew has
     all the orders that it can remember" shows. Close it with its ×. Within five seconds of when it
     appeared, choose Paint and make the same drag.
   - Right: a notice, since none is showing, and README.md says that the page says so when it refuses
     part of a drag.
   - Seen: the whole drag is refused, and no notice shows, then or later. A click with Zinc on an
     empty store is just as silent after its notice has been closed.

3. **Two notices of one kind can show at once.** This one is harmless.
   - Input: pause, click Zinc on the steel five times, rest the pointer on the notice for six seconds,
     and click the steel again.
   - Right: one notice. README.md says that "one notice of each kind shows at a time".
   - Seen: two that both read "The zinc has run out. Another block is on its way."

### For the owner to decide

None of these is clearly against a rule, but each could cost a player some work.

- **A double click with Scrape can't be undone, and nothing says so.** Double click at (95, 28), wait
  five seconds and press `U`. All 68 patches stay bare, no notice shows, and Undo is spent. Pressing
  `O` in the middle of a drag splits it too, and Undo then takes back only the later part.
- **The foreman can spoil an Undo that's still on offer.** With him on, drag Scrape from (100, 72) to
  (140, 72) at 10 s, and undo it at 29 s: 19 of its 323 patches are left, with the notice. Some were
  left in 6 of 24 tries after 15 or 19 seconds, and in none of 36 within 10 seconds.
- **The offer can lapse before the slip shows.** Behind 20 Repairs, a click with Scrape at 10 s first
  strips paint at 66 s. The 20 seconds also run while the help is open.
- **The foreman may paint steel that you're waiting to see dry.** Scrape and wash at (97, 97) at
  200 s, and wait for "Dry", as the help says. He paints it 19 seconds after the wash. He got there
  first in 5 of 15 such waits.
- **`O` does nothing while Shift is still held from pointing,** and nor does `U`.
- **In a short window a notice hides steel.** At 672 by 420 it covers both feet of the east tower.

## 2027-01-09, a second review, at 955051f

I looked where the first review didn't. On the page: keys after each kind of button and inside the
help, a change of tool or mouse button in mid-drag, pinches that begin badly, clicks while it loads,
a real crash of the GPU's process, the reload guard, very wide windows, and how the inspector and the
notices sit among the panels. It ran in Chromium, on the software GPU, with simulated touch.

In the world alone: the help's recipe at nine spots, 25 random drags with Repair, zinc against a
search of my own through all the weathers, and four hour-long games of the foreman at 30, 60 and 144
frames a second. Every Repair painted all its patches, and the metal and salt added up after each.
Zinc protected just what it should, the foreman did as README.md says, and nothing panicked.

### Bugs, worst first

All three are small, and all are on the page.

1. **In a window 901 to 977 pixels wide, steel just below the weather's panel can't be inspected, and
   can miss a click.** Half of a 1920 screen is that wide.
   - Input: at 960 by 950, press Zoom in twice and the down arrow twice. Move the mouse over the blue
     joint at pixel (255, 135), which is in plain view, and click as it moves.
   - Right: the inspector shows and stays, and the click orders a scrape, as at (255, 165). README.md
     says "point at a patch to inspect it".
   - Seen: at each move the inspector shows for one frame and goes, and the weather's panel jumps 32
     pixels taller and back. A click straight after a move ordered nothing in 4 of 4 tries, with no
     notice. One that came a frame later worked. At 960 by 600 in the Salt view, the west tower's
     west head, at (231, 149), can't be inspected even before any zoom.

2. **On an upright phone a notice covers part of every tool, and the count of zinc.**
   - Input: at 390 by 664 with a touch screen, pause, choose Zinc, and tap the steel five times.
   - Right: the notice is clear of the tools, as it is at 768 by 1024 and 844 by 340.
   - Seen: "The zinc has run out" lies over the top 12 pixels of all seven 46-pixel buttons, and takes
     any press there. It hides most of the count that it's about, and nearly all the advice. Plate's
     notice overlaps the tools as far at 320 by 568, 360 by 640, 375 by 600 and 412 by 780.

3. **In a wide, short window, trains appear out of nothing.** This one is harmless.
   - Input: open the page at 844 by 300, which is a phone on its side with its browser's bars showing,
     and watch the east viaduct for the second train.
   - Right: it comes in from the edge of the window.
   - Seen: the whole train appears at once on the viaduct, with its engine 108 pixels from the edge.

### For the owner to decide

- **The help's wait for "Dry" may never end, and nothing says to start again.** With the foreman off,
  click Scrape and then Wash at (97, 97) at 10 s, in fair weather. The patch has no salt at 14 s. But
  it doesn't read "Dry" in the next 11 minutes, by when it has 11 g buried and 20% of its steel. Begun
  at 5 s, it's dry in 14 seconds. Of nine spots, each begun at 10 s and at 20 s, 6 tries were dry
  within 20 seconds, 6 took about 100, and 6 weren't dry after 400.
- **The foreman may strip a Repair that has only just been finished.** Order one at (97, 97) at 10 s.
  He's scraping it 3 seconds after it's done, and within a minute has stripped 24 of its 69 patches,
  each at least 90% sound. He stripped some within a minute in 7 of 24 tries. README.md allows it "if
  it looks shabby", but these patches didn't.
- **A slip that's been undone can still block Paint.** Wash at (247, 30) and let it finish. Drag Scrape
  there and back along the deck until the list is full, go on up to that spot, and press `U`. With no
  orders left, Paint there is refused, and the notice says to scrape and wash again.
- **A drag keeps its first tool, though the page shows another.** Begin one with Scrape, press `4`, and
  go on. Paint is lit, and the rest of the drag is stripped. A drag also goes on scraping if the right
  button is pressed and the left is let go.
- **A new plate can hide salt from the hose, with no paint or crust on it.** At (97, 97), order Scrape,
  Paint, Plate and Wash in turn. (95, 93) then has no paint, 15 kg of rust and 5.5 g buried. The
  proved rule covers salt that comes to bright steel, and not steel that becomes bright over salt.
- **A click before the first picture is kept, and scrapes steel that the player hasn't seen.** The page
  had no picture for 0.3 seconds here. It was the same with the GPU held back for three.
