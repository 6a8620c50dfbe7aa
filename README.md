# Painting the Bridge Forever

A cantilever bridge stands over the sea, and a crew of four has to look after it. Spray leaves salt
on the girders, water gathers in the joints, and wet steel trades charge, so that one spot corrodes
on behalf of another. The rust swells, lifts the paint next door, and runs down in streaks.

    stet run    # serves it at http://127.0.0.1:8080, for a browser that has WebGPU

- **Drag along the steel** to have the crew scrape, wash or paint it. Do all three in that order, and
  let the steel dry before painting, or the new coat will blister. To see that it's dry, point at it,
  or tap it with Look, and wait until it reads "Dry". In the Charge view, dry steel is dark gray.
- **Or order a Repair,** and one worker does it all under a sheet, in the color that you've chosen.
  Rust creeps back from any that's left beside it.
- **Undo a slip with Scrape,** by its button or `U`, within 20 seconds.
- **Bolt on zinc,** which corrodes first. A block is delivered every 25 seconds, unless the store
  has six already. Canceling may leave more than six there, so that none is lost. Blocks on the same
  patch add up.
- **Plate** worn steel, with metal that's cast from the scrapings on the barge. A patch is worn if it
  has less than 90% of its steel when the worker reaches it, and any other is left as it was, by the
  foreman too. If too much of the bridge has lost half its steel, the trains slow down and then stop.
- **Look beneath the paint** with the Salt and Charge views, point at a patch to inspect it, and
  scroll or pinch to zoom.
- **Without a mouse,** point with Shift and the arrow keys, and press `O` to give an order there.
- **Or just watch.** Between your orders a foreman keeps the crew busy, in whatever color he can
  find. Send him off and fast forward to see the bridge turn to lace. Press `?` for the keys.
- **Your orders come first.** Any but zinc takes its patches out of what the foreman has planned,
  even work that's under way, and canceling it doesn't give them back. He finishes the rest, and
  returns any zinc that was meant for them. He may plan new work there later, if it looks shabby.
- **So does your paint.** The foreman doesn't scrape, plate or paint over a coat that you ordered, by
  Paint or Repair, while it's at least 80% sound, whatever rust is beneath it. That goes for one that
  Undo has put back too. He still works on the steel beside it, and may hose it down as he does. Once
  it's less sound he treats it like any other, and scrapes it before he plates or paints there.

Only 150 orders can wait, so the page may refuse part of a very long drag, and says so. If you asked
for a patch to be both scraped and washed, and either was refused, then so is Paint there, until
you've ordered that step again. A scrape that's ordered again needs another wash after it.

Any part of a Plate drag that covers no worn patch orders nothing. If that's so of a whole click,
drag or press of `O` on the steel, a notice says so. An empty barge refuses no order, since a scrape
may yet fill it. But if a worker on your order has to leave a worn patch short of whole, a notice
says that the barge is empty. The foreman's plates give none.

Whatever calls for a notice gives one just when none of its kind is showing. So one that you've closed
comes back with the next such refusal, even in the same drag.

### Repair

- **The order** covers what Paint would. Within one drag a patch belongs to the first order taken
  that reaches it, and a spot with none left orders nothing. It's refused only if 150 orders are
  waiting. It counts as ordering both a scrape and a wash, so if it's refused, then so is Paint there.
  Choosing a color leaves Repair as the tool. The foreman never uses it.
- **The work** takes nine seconds from the worker's arrival, in any weather. He rigs a sheet, scrapes
  all the order's patches, plates the worn ones, washes, dries and paints them, and takes the sheet
  down. A patch that's spoiled before he paints it is scraped, washed and dried again. Plating has
  its usual rules and notice, an empty barge doesn't stop the rest, and zinc stays on. Other work on
  the same patches keeps its turn. Canceling takes the sheets down, and leaves the steel as it is.
- **The sheet** keeps off rain, spray and fog from the moment that he arrives, and salt beneath it
  draws no damp from the air. Water that runs down to a sheeted patch drips into the sea, even if it
  comes from another. Drying removes no salt. Corrosion, creep and zinc go on as usual. The Salt and
  Charge views draw it faintly, behind the steel.
- **In a gale** nobody sets out on a Repair, though one who has set out finishes. The page says that
  it's waiting. Work that has to follow it on the same patches waits too, but other orders and the
  foreman go on.

### Undo

- **The offer** is for the latest click, drag or press of `O` with Scrape that had an order taken. It
  lasts for 20 seconds of the world's time from when that stroke's last order was taken, through a
  pause, Cancel or other tools, and can be used once. Using it during that drag ends the drag.
- **A double click is one stroke.** A click or tap with Scrape belongs to the stroke of the one just
  before, if it lifts within half a second of real time and 10 pixels of where that did, and that
  hasn't been undone. So does a third. A drag or a press of `O` is always a stroke of its own.
- **The stroke's unfinished orders go,** as if they were canceled. All other orders stay, and the
  foreman doesn't get his old plans back.
- **Each patch that it stripped is put back at once** as it was before the stroke first scraped it,
  with its coat, rust, streaks and damp. The rust comes back off the barge, and any that has formed
  since goes onto it. Steel and zinc that have corroded since stay lost.
- **Salt is neither made nor lost.** What was buried goes back beneath the coat or the crust, as far
  as the patch still has that much. The rest is left outside, even if a new crust had buried it. Steel
  that was bright even before the stroke has nothing to bury it under, so there it's all left where a
  hose can reach.
- **A patch is left as it is** if it has since been washed, dried, painted, plated or given zinc, or
  scraped by a Repair, the foreman or another stroke. So is one whose rust the barge no longer has,
  since plates were cast from it. Those that need the least go back first. One notice then says that
  some steel couldn't be put back.

### The page

A game isn't saved. So the browser asks before a reload or leaving, once an order has been taken or
the world has run for a minute of its own time. If the browser takes its GPU away, the game waits
for it, takes no orders, and says that a reload would start again. Some phones' browsers never ask.

Every window that's at least 320 by 454, or 568 by 320, shows the books whole, with whether the line
is open, and has the zoom buttons clear of the other controls. One that's 560 pixels high or less has
no room to keep the tool's advice, so it shows that for eight seconds, at the start and whenever a
tool is chosen. A press goes through the advice to the steel. If such a window is wide, it also fits
the bridge between the weather's panel and the tools, so that neither hides a tower's head or foot.

The inspector's coming and going moves no other panel. Pointing and presses go through it, and between
the notices and the zoom buttons, to the steel.

## The rules that it keeps

The bridge is 9,123 patches of whole numbers, kept by `Bridge` in site/src/rules/bridge.stet. Other
modules can change it only through its methods, and these rules are **proved** of those. A tick is a
tenth of a second of the world's time.

- **Sound steel, rust and scrapings always add up to the original metal.** Streaks count as rust.
  The page's three figures, in whole tonnes, add up too, and each is within a tonne of the truth.
- **Once the game has begun, only corrosion takes steel, and only a plate gives it back,** gram for
  gram out of the scrapings.
- **A plate never changes a patch that has 90% of its steel or more,** and spends no scrapings there.
  It makes any other whole, or uses all the scrapings that there are.
- **Zinc protects only steel that's connected to it by both metal and moisture.** A protected patch
  has a chain of wet steel patches, side by side in one span and at most 16 steps long, that leads
  to some zinc.
- **Zinc does protect all the steel that has such a chain,** and it's the nearest block that does so.
- **Dry or protected steel doesn't corrode.** That's judged once in each tick. Any other steel that's
  damp beneath its paint either rusts or has a neighbor that does.
- **Zinc grows only by bolting, and only protecting uses it up.** Bolting adds a whole block. A block
  wears just when it protects damp steel, and by as much as the steel would have. One that runs out
  still sees its patches through that tick.
- **Painting over salt never makes the salt disappear.** Painting a patch buries exactly the salt
  that was on it. Only scraping or Undo ever lessens the bridge's buried salt, and they just uncover
  it. All the salt that has landed is either on the bridge or counted as rinsed off. Neither count
  ever falls, and only the weather or a hose rinses any off.
- **Salt that comes to bright steel lies where a hose can reach it.** Bright steel has no paint and
  less than 20 kg of rust. Once the game has begun, only painting or Undo buries salt there. Undo
  buries no more than was buried before, and only beneath a coat or crust that it puts back.
- **Drying takes a patch's water, and changes nothing else.**
- **Undo never takes back other work.** A patch can go back only to how its stroke, which is one
  click or drag with Scrape, first found it. It can't go back once other work has scraped or
  changed it, or if the barge no longer has its rust.

These are **proved** of the crew, in site/src/crew.stet, worker.stet, job.stet and world.stet:

- **The crew can't age the bridge, or put another in its place.** While it works, no steel is lost
  and no salt lands. A patch loses buried salt only if it's scraped, and loses salt altogether only
  if it's washed.
- **A worker touches only the patches of the job in hand.** With a hand tool, he uncovers salt only
  if that job is to scrape, takes it off only if it's to wash, and adds zinc or steel only if it's to
  bolt or plate. He puts paint on only if it's to paint, and strips it only if it's to scrape or
  plate. A job to plate, whether yours or the foreman's, changes only worn patches. A Repair leaves
  zinc as it is, and adds steel only to worn patches.
- **The foreman never takes off or covers a coat that you ordered while it's at least 80% sound.**
  A coat is marked as yours just when it goes on at your order, and only painting or Undo changes the
  mark. A worker who isn't on an order leaves any such coat exactly as it is, and no work passes for
  an order but yours. That he still mends the steel beside it, and that patch later, is only tested.
- **Repair paints a patch only when it's dry, bright and has no salt at all.** Each patch that the
  worker comes to with the brush gets the order's coat, even if it had been spoiled. That he comes to
  them all is only tested.
- **The weather brings no water or salt to a patch under a sheet,** whether from the air or from the
  steel above. Damp and salt may still creep in from the steel beside it.
- **No sheet outlasts its order.** Every sheeted patch belongs to a Repair that you ordered and that a
  worker has in hand, and canceling leaves no sheet. The foreman never plans a Repair. That the sheet
  goes up when the worker arrives is only tested.
- **A Repair is taken just when fewer than 150 orders are waiting,** and none leaves that list for a
  worker while the weather reads "Gale".
- **A Plate order is taken just when it covers a worn patch and fewer than 150 orders are waiting,**
  whatever the barge holds.
- **A worker reports an empty barge just when your order's plate leaves a worn patch short of whole,**
  and the barge really is empty then.
- **Every block of zinc is accounted for.** Blocks come only by delivery and go only by being bolted
  on. Orders, canceling and the foreman just move them between the store and the jobs. Canceling
  returns all the orders' blocks, even if that makes more than six. An order for zinc is refused
  only if the store is empty or 150 orders are waiting, and a refused order costs nothing.
- **An order to scrape, wash, paint, plate or repair takes its patches out of all that the foreman
  has planned so far.** An order that's refused, or is for zinc, leaves his plans as they were.
- **Undo changes no patch that its stroke didn't strip, and drops no order but that stroke's.** It
  drops all of those, and leaves the foreman's plans as they are.
- **Undo puts back every patch that its stroke stripped, or reports that it left some.** A patch that
  it puts back gets the coat, rust, streaks and damp that it had, and neither gains nor loses any
  steel, zinc or salt. That it puts back all that it can, or any at all, is only tested.
- **Undo neither makes nor loses salt,** and leaves no more buried in a patch that it puts back than
  the stroke found there.
- **No stroke is undone twice,** and Undo changes nothing when it isn't offered.

The compiler also refuses any code that breaks the limits in package.stet. Only history.stet can make
a bridge or age one, only the world can make a crew or run the chemistry, and after the bridge's
history is made, only a worker's job can use a tool, and only the world can put a patch back. Only
game.stet can make a world, and it can't copy that, or change its crew but by ordering, canceling,
undoing, calling the foreman and letting time pass.

### Where the proofs stop

- They're about calls that return. Indexes and sums that aren't proved safe are checked at run time,
  and a failed check would stop the game.
- They take as given what "side by side", "wet" and "bright" mean, and how much charge a patch
  draws. Those four formulas are tested on examples.
- They say what the weather and the crew can't do, and not that either gets anything done.
- They stop short of the page. It's only tested that a button or key does what it says, which
  clicks and drags make one stroke, and that a refusal or a report becomes a notice.
- The frame loop is proved to make just one world. That the page starts the loop just once is only
  tested, by taking the GPU away. No claim says what's drawn.

### What's only tested

- Every rate: how fast salt lands, water runs, damp creeps, paint lifts and steel corrodes.
- That buried salt creeps only to the next patch of the same span. The proofs keep its total.
- That after an order the foreman does all the rest of his repair, washes whatever he paints, and
  plans nothing new on the order's patches until it's finished.
- That the same drag covers with Wash all that it covers with Scrape, Paint or Plate, and with Scrape
  all that it covers with Paint, and that Paint stops where either was refused. Both are tried on
  generated drags, and so is repeating either step.
- That the foreman neither finishes the bridge nor loses it, over one game of an hour with no orders.
  The surface is about 10% rusty after 4 minutes and about 40% after 28, and then stays near that.
  The line is open until then, and later slows at times but never closes. Without him it's closed
  within a quarter of an hour.
- That a Repair goes through all its stages in 5 to 20 seconds, in fair weather, rain, fog and a
  gale, and that most of a repaired stretch of deck is free of rust three minutes later.
- How a drag shares its patches among its Repairs, that each counts as a scrape and a wash, and that
  a gale holds up nothing but Repairs and the work that has to follow them.
- Which stroke Undo is offered for and for how long, that it ends its drag, and that the picture shows
  it while the game is paused.
- That a game plays as it did before the foreman spared your coats, over three games of four and a
  half minutes: one with no orders, one with all the hand tools but Paint, and one with them all and
  no foreman.
- The rest of the crew, including that four workers at once do overlapping orders in the order that
  they were given. Also the weather, the trains and the camera.
- That the keys give the same orders as a click, that each kind of refusal is explained, and that a
  drag with Plate gets its notice only if none of it was worn.
- That no two notices of one kind show at once, and that one comes back after it has been closed,
  pushed out by others or left to go.
- That the books are in view, the zoom buttons are clear and the inspector moves no panel, in 175
  sizes of window, by mouse and by touch. In the smallest, the inspector and the advice may overlap.
- That the panels fit in 24 sizes of window, each with the line's state and Undo, with and without
  the word that a repair is waiting. How long a short one shows the advice, and that four short ones
  show a tower's head and foot clear of the weather and the tools.
- When the browser asks before a reload, and what the page says and refuses while its GPU is missing.
- What the page shows. Tests open it with a GPU, read its panels, and look in the picture for the
  coats, rust, streaks, blisters, crusts of salt, plates, holes, crew, zinc, chalk marks, flakes,
  sheets, both views, the train, the barge's heap, the sea and sky, gulls, rain, spray, fog and lamps.

The picture has only been checked on a software GPU. The flakes and drips that fall into the sea are
decoration, and weigh nothing.

## The code

It's all in site/src.

- rules/ has the chemistry and its proofs. Start with patch.stet, and then bridge.stet.
- world.stet steps the bridge, the weather, the crew and the railway, all on the CPU.
- draw/ has the shaders, and scene.stet there puts them in order. There are no images or meshes.
- game.stet is the frame loop, controls.stet takes the input, and app.stet is the page.

The page uses Stet's look, icons, dialog, toasts, shortcuts, gestures and zoom buttons. It leaves out
three parts that might have fitted. `Zoomable` scales markup and takes every drag, where this canvas
has to be drawn afresh at each zoom and needs drags for its tools. The books are a few labeled
figures with nothing to sort, so they don't use extra/data_table. Tooltips need a pointer that can
hover, so the chosen tool's advice is shown in their place. The word that a repair is waiting isn't a
toast, since it has to go just when the gale does. The gestures' `Taps` has no way to set its limits,
so stroke.stet tells a double click by itself.

    stet prove --thorough
    stet test --thorough --scripts    # takes several minutes, since the GPU is drawn in software
