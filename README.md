# Painting the Bridge Forever

This is a game for the browser, in which a crew of four looks after a steel bridge by the sea. Spray
leaves salt on the girders, water gathers in the joints, and wet steel trades charge, so that one
spot corrodes on behalf of another. The rust swells, lifts the paint next door, and runs down in
streaks. You tell the crew where to scrape, wash, paint, plate and bolt on zinc, to keep the trains
running. The work is never finished.

## Mend your first sore

    stet run

1. Open http://127.0.0.1:8080 in a browser that has WebGPU, in a wide window. Press `P` at once to
   pause, and turn off the **Foreman** switch, so that the crew works only for you.
2. The right-hand tower has two round joints at its top, and the left one is orange with rust. Point
   at its middle. An inspector appears, and says that it has no paint, about 88% of its steel, and
   some 6 g of salt buried.
3. Choose **Repair**, and click there. The button at the end of the tools reads "Cancel 1 order".
4. Press `P` again. A worker swings over and hangs a pale sheet, and the inspector reads "Under a
   sheet." He scrapes, plates, washes, dries and paints the joint.
5. About twelve seconds later the sheet is down and the joint is red. The inspector reads "Signal
   red, 99% sound", with 99% of its steel left and no salt buried. In the books, at the top right,
   some rust has become scrapings, and the metal in all is still 54,738 t.

The hand tools are quicker. Drag along the steel with Scrape and then with Wash, wait until it reads
"Dry", and drag with Paint. If you skip a step, the new coat will blister.

The Salt and Charge views look beneath the paint, and in Charge dry steel is dark gray. Scroll or
pinch to zoom. With Look, a drag moves the view and a tap inspects. Without a mouse, point with
Shift and the arrow keys, and press `O` to give the order that a click would. Press `?` for all the
keys.

## The rules

The bridge is made of 9,123 small patches. A patch is *worn* if it has less than 90% of its steel,
and *bright* if it has no paint and less than 20 kg of rust. A *stroke* is one click, drag or press
of `O`, and gives a row of orders. A *tick* is a tenth of a second. Times are the world's, so they
stop in a pause.

A rule that's marked **Proved** holds for every game. All the others are only tested.

### Metal, salt and zinc

- **Proved.** Sound steel, rust and scrapings always add up to the original metal, with streaks
  counted as rust. The page's three figures add up too, and each is within a tonne of the truth.
- **Proved.** Once the game has begun, only corrosion takes steel, and only a plate gives it back,
  gram for gram out of the scrapings on the barge.
- **Proved.** Steel that's dry or protected doesn't corrode, which is judged once in each tick. Any
  other steel that's damp beneath its paint either rusts or has a neighbor that does.
- **Proved.** Zinc protects a patch just when a chain of wet steel leads to it, side by side in one
  span and at most 16 steps long. It's the nearest block that does so.
- **Proved.** Zinc grows only by bolting, which adds a whole block to any that's there. A block
  wears just when it protects damp steel, and by as much as the steel would have. One that runs out
  still sees its patches through that tick.
- **Proved.** Painting over salt never makes it disappear, but buries exactly what was on the patch.
  Only scraping or Undo lessens the bridge's buried salt, and they just uncover it.
- **Proved.** All the salt that has landed is on the bridge or counted as rinsed off. Neither count
  ever falls, and only the weather or a hose rinses any off. Drying takes nothing but water.
- **Proved.** Salt that comes to bright steel lies where a hose can reach it. Once the game has
  begun, only painting or Undo buries any there.
- Buried salt creeps only to the next patch of the same span.
- If too much of the bridge has lost half its steel, the trains slow down and then stop.

### Orders

- **Proved.** The crew can't age the bridge or swap it for another. Its work loses no steel and
  brings no salt. It uncovers salt only by scraping, and takes it off only by washing.
- **Proved.** A worker touches only the patches of the job in hand, and with a hand tool does only
  that tool's work. So he adds paint, zinc or steel only if the job is to paint, bolt or plate, and
  strips paint only if it's to scrape or plate.
- Orders that overlap are done in the order that they were given.
- A drag covers with Wash all that it would with Scrape, Paint or Plate, and with Scrape all that it
  would with Paint.
- Only 150 orders can wait, so part of a very long drag may be refused, with a notice.
- If you asked for a patch to be both scraped and washed, and either was refused, then so is Paint
  there, until you order that step again. A scrape that's ordered again needs another wash after it.
  A Repair counts as both steps, whether it's taken or refused.

### Zinc's store

- **Proved.** A block is delivered every 25 seconds, unless the store has six already, and goes only
  by being bolted on. Orders, canceling and the foreman just move blocks between the store and the
  jobs. Canceling returns all the orders' blocks, even if that makes more than six.
- **Proved.** An order for zinc is refused only if the store is empty or the list of orders is full.
  A refused order costs nothing.

### Plate

- **Proved.** A plate, whoever asked for it, changes a patch only if that's worn when the worker
  reaches it. It makes the patch whole, or else uses all the scrapings that there are.
- **Proved.** An order is taken just when it covers a worn patch and the list has room. An empty
  barge refuses none, since a scrape may yet fill it.
- **Proved.** A worker reports an empty barge just when a plate on your order leaves a worn patch
  short of whole, and the barge really is empty then. The foreman's plates report nothing.
- That report gets a notice. So does a stroke on the steel that finds no worn patch at all.

### Repair

- **Proved.** A Repair is taken just when the list has room, and nobody sets out on one in a gale.
- **Proved.** It leaves zinc as it is, and paints a patch only when that's dry, bright and free of
  salt. Each patch that the brush comes to gets the order's coat, even if it had been spoiled.
- **Proved.** The weather brings no water or salt to a patch under a sheet, from the air or from the
  steel above. Every sheet belongs to a Repair of yours that a worker has in hand, so canceling
  leaves none.
- An order covers what Paint would, in the color that you've chosen, and choosing a color leaves
  Repair as the tool. Within a drag, a patch belongs to the first order taken that reaches it, and a
  spot with none left orders nothing.
- The work takes nine seconds from the worker's arrival, in any weather. He rigs the sheet, scrapes
  all the patches, plates the worn ones, washes, dries and paints them all, and takes the sheet
  down. A patch that's spoiled before he paints it is scraped, washed and dried again. Plating has
  its usual rules and notice, an empty barge doesn't stop the rest, and canceling leaves the steel
  as it is.
- The sheet shelters the steel from the moment that he arrives. Salt beneath it draws no damp from
  the air, and water that runs down to it drips into the sea, even from another sheeted patch.
  Corrosion, creep and zinc go on as usual, so damp, salt and rust can creep in from the steel
  beside it. The Salt and Charge views draw it faintly, behind the steel.
- While a gale holds a Repair up, the page says so, and work that has to follow it on the same
  patches waits too. A worker who has set out finishes, and other orders and the foreman go on.

### The foreman

- Between your orders he keeps the crew busy, in whatever color he can find, and washes whatever he
  paints. Send him off and fast forward to see the bridge turn to lace.
- **Proved.** He never uses Repair, and none of his work passes for an order of yours.
- **Proved.** Any order but zinc takes its patches out of all that he has planned, even work that's
  under way. One that's refused, or is for zinc, leaves his plans as they were.
- He finishes the rest of those plans, and returns any zinc that was meant for those patches.
  Canceling doesn't give them back to him. He plans nothing new there until the order is finished,
  and then only if they look shabby.
- **Proved.** He never takes off or covers your coat while it's at least 80% sound, whatever rust is
  beneath it. A coat is yours just when it went on at your order, by Paint or Repair, and that goes
  for one that Undo has put back too.
- He still mends the steel beside your coat, and may hose it as he does. Once it's less sound he
  treats it like any other, and scrapes it before he plates or paints there.

### Undo

- Undo, or the key `U`, is offered for the latest stroke with Scrape that had an order taken. The
  offer lasts for 20 seconds from that stroke's last such order, through Cancel and other tools.
  Using it during that drag ends the drag.
- A click or tap with Scrape joins the stroke of the one just before, if it lifts within half a
  second of real time and 10 pixels of where that did, and that hasn't been undone. So does a third.
  A drag or a press of `O` is always a stroke of its own.
- **Proved.** No stroke is undone twice, and Undo changes nothing when it isn't offered.
- **Proved.** It drops all the stroke's unfinished orders and no others, and leaves the foreman's
  plans as they are, so he doesn't get his old ones back.
- **Proved.** It changes no patch that the stroke didn't strip, and puts back every one that it did,
  or else reports that it left some. A patch gets the coat, rust, streaks and damp that the stroke
  first found. Its old rust comes off the barge, and any that has formed since goes onto it. Steel
  and zinc that have corroded since stay lost.
- **Proved.** It neither makes nor loses salt. What the stroke found buried goes back beneath the
  coat or crust, as far as the patch still has that much, and the rest is left outside, even if a
  new crust had buried it. If the steel was bright even before the stroke, it's all left outside.
- **Proved.** It can't put back a patch that other work has since scraped or changed, or whose rust
  the barge no longer has.
- Other work means washing, drying, painting, plating or zinc, or a scrape by a Repair, the foreman
  or another stroke. Undo puts back all that it can, at once, starting with the patches that need
  the least from the barge. One notice says if any were left.

### The page

- Whatever calls for a notice gives one just when none of its kind is showing. So one that you've
  closed comes back with the next such refusal, even in the same drag.
- A game isn't saved. So the browser asks before a reload or leaving, once an order has been taken
  or the world has run for a minute.
- If the browser takes its GPU away, the game waits for it, takes no orders, and says that a reload
  would start again.
- Every window that's at least 320 by 454, or 568 by 320, shows the books whole, with whether the
  line is open, and has the zoom buttons clear of the other controls.
- A window that's 560 pixels high or less shows the tool's advice for only eight real seconds, at
  the start and whenever a tool is chosen. If it's wide, it also fits the bridge between the
  weather's panel and the tools, so that neither hides a tower's head or foot.
- The inspector's coming and going moves no other panel. Pointing and presses reach the steel
  through it, through the advice, and between the notices and the zoom buttons.

## What's proved, and what's only tested

    stet prove --thorough
    stet test --thorough --scripts    # This can take half an hour, as the GPU is drawn in software.

The proofs are claims in rules/, and in the code of the world and its crew. They have these limits:

- They're about calls that return. Indexes and sums that aren't proved safe are checked at run time,
  and a failed check would stop the game.
- They take as given what "side by side", "wet" and "bright" mean, and how much charge a patch
  draws. Those four formulas are tested on examples.
- They say what the weather and the crew can't do, and not that either gets anything done.
- They stop short of the page, except that its frame loop makes just one world. It's only tested
  that the loop starts once, and that a button or a key does what it says. No claim says what's
  drawn.

The compiler also enforces the limits in package.stet. Only history.stet can make a bridge or age
one. After that, only the world can make a crew, run the chemistry or put a patch back, and only a
worker's job can use a tool. Only game.stet can make a world, and it can't copy that, or change its
crew but by ordering, canceling, undoing, calling the foreman and letting time pass.

Besides the rules that aren't marked, these things are only tested:

- Every rate is tested on examples, such as how fast salt lands, damp creeps and steel corrodes. So
  are the weather, the trains and the camera, and four games of about five minutes, to the gram.
- In one game of an hour with no orders, the foreman neither finishes the bridge nor loses it. It's
  about 10% rusty after 4 minutes and 40% after 28, and stays near that. The line is open until
  then, and later slows at times but never closes. Without him it's closed within a quarter of an
  hour.
- A Repair is timed only as taking 5 to 20 seconds, in fair weather, rain, fog and a gale. Most of a
  stretch of deck that has had one is free of rust three minutes later.
- The books, the zoom buttons and the inspector are tried in 196 sizes of window, by mouse and by
  touch. In 24 of those, with a mouse, no panel is cut off or covers another.
- Tests look in the picture for the steel, the crew, the views, the weather and the scenery. It has
  only been checked in Chromium, on a software GPU. The flakes and drips that fall are decoration,
  and weigh nothing.

## Known limits

- Washed steel beside a sore may never read "Dry", and nothing says to start again. The foreman may
  also paint it while you wait.
- A new plate can leave salt buried where there's no paint or crust, so that a hose misses it.
- The foreman's work can spoil an Undo that's still on offer. The offer can also lapse while the
  help is open, or before a busy crew has begun the scrape. A scrape that was refused still blocks
  Paint after its stroke is undone.
- A drag keeps its first tool if you choose another, and goes on if you swap mouse buttons. `O` and
  `U` do nothing while Shift is held. A click before the first picture still gives an order.
- On a small screen, a notice can cover steel, the zoom buttons or the tops of the tools, and the
  advice can overlap the inspector. On a short upright phone the weather's panel can hide a tower's
  head, and on a sideways one the tools can hide its foot.
- In a very wide, short window, trains appear out of nothing.
- Some phones' browsers never ask before a reload.

## The code

It's all in site/src, apart from site/style.css, which has the page's three layouts.

- rules/ has the chemistry and its proofs. Start with patch.stet, and then bridge.stet. The figures
  that claims hold the code to are in promised.stet.
- world.stet steps the bridge, the weather, the crew and the railway, all on the CPU. stroke.stet
  turns a click or a drag into orders.
- draw/ has the shaders, and scene.stet there puts them in order. There are no images or meshes.
- app.stet is the page, and game.stet is its frame loop. controls.stet and keys.stet take the input.
- Each .tests file is named for its subject, and helpers/ has what they share. app.tests plays the
  example above.

The page uses Stet's look, icons, dialog, toasts, shortcuts, gestures and zoom buttons, and leaves
out some parts that might have fitted. `Zoomable` scales markup and takes every drag, where this
canvas is drawn afresh at each zoom and needs drags for its tools. The books have nothing to sort,
so they don't use extra/data_table. Tooltips need a pointer that can hover, so the tool's advice
takes their place. The word that a repair is waiting isn't a toast, since it has to go just when the
gale does. The gestures' `Taps` has no way to set its limits, so stroke.stet tells a double click by
itself.
