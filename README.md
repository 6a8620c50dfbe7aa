# Painting the Bridge Forever

A cantilever bridge stands over the sea, and a crew of four has to look after it. Spray leaves salt
on the girders, water gathers in the joints, and wet steel trades charge, so that one spot corrodes
on behalf of another. The rust swells, lifts the paint next door, and runs down in streaks.

    stet run    # serves it at http://127.0.0.1:8080, for a browser that has WebGPU

- **Drag along the steel** to have the crew scrape, wash or paint it. Do all three in that order, and
  let the steel dry before painting, or the new coat will blister. To see that it's dry, point at it,
  or tap it with Look, and wait until it reads "Dry". In the Charge view, dry steel is dark gray.
- **Bolt on zinc,** which corrodes first. A block is delivered every 25 seconds.
- **Plate** thin steel, with metal that's cast from the scrapings on the barge. If too much of the
  bridge is thin, the trains slow down and then stop.
- **Look beneath the paint** with the Salt and Charge views, point at a patch to inspect it, and
  scroll or pinch to zoom.
- **Or just watch.** Between your orders a foreman keeps the crew busy, in whatever color he can
  find. Send him off and fast forward to see the bridge turn to lace. Press `?` for the keys.
- **Your orders come first.** Any but zinc takes its patches out of what the foreman has planned,
  even work that's under way, and canceling it doesn't give them back. He finishes the rest, and
  returns any zinc that was meant for them. He may plan new work there later, if it looks shabby.

Only 150 orders can wait, so the page may refuse part of a very long drag, and says so. If you asked
for a patch to be both scraped and washed, and either was refused, then so is Paint there, until
you've ordered the missing step again.

Nothing is saved, so a reload begins again. Giving orders takes a mouse or a finger.

## The rules that it keeps

The bridge is 9,123 patches of whole numbers, kept by `Bridge` in site/src/rules/bridge.stet. No
other module can write to one, so these hold whatever the weather, the crew or the player does.
They're **proved:**

- **Sound steel, rust and scrapings always add up to the original metal.** Streaks count as rust.
  The three figures that are worked out for the page add up too, and each is within a tonne of the
  truth.
- **Zinc protects only steel that's connected to it by both metal and moisture.** A protected patch
  has a chain of wet steel patches, side by side in one span and at most 16 steps long, that leads
  to some zinc. In each tick of corrosion, dry steel and protected steel lose nothing, and any other
  steel that's damp beneath its paint either rusts or has a neighbor that does.
- **Zinc on wet steel does protect.** It covers the patch that it's on, and a covered patch passes that on to
  each wet neighbor until the 16 steps are used up.
- **Painting over salt never makes the salt disappear.** Painting a patch buries exactly the salt
  that was on it. Only scraping ever lessens the bridge's buried salt, and that just uncovers it. All
  the salt that has landed is either on the bridge or counted as rinsed off.

This is proved of the crew, in site/src/crew.stet:

- **Once an order to scrape, wash, paint or plate is taken, none of the foreman's planned jobs has
  any of its patches.** An order that's refused, or is for zinc, leaves his plans as they were.

These are **only tested:**

- That the list of a patch's neighbors misses none, and that the block that protects a patch is the
  nearest. Both are compared with a slow search, on generated cases.
- That zinc wears away by as much as the steel would have, and every rate: how fast salt lands,
  water runs, damp creeps and paint lifts.
- That a worker touches only the patches of his job, and that after an order the foreman does all
  the rest of his repair, washes whatever he paints, and loses no zinc.
- That the same drag covers with Wash all that it covers with Scrape, Paint or Plate, and with Scrape
  all that it covers with Paint, and that Paint stops where either was refused. Both are tried on
  generated drags.
- The rest of the crew, including that four workers at once do overlapping orders in the order that
  they were given. Also the foreman, the weather, the trains and the camera.
- What the page shows. Tests open it with a GPU, read its panels, and look in the picture for the
  coats, rust, streaks, crew, zinc, chalk marks, flakes, both views, the train, the barge's heap, the
  sea and sky, gulls, rain and spray.

Blisters, crusts of salt, plates, holes, fog and the lamps have only been checked by eye, and only on
a software GPU. The flakes and drips that fall into the sea are decoration, and weigh nothing.

## The code

It's all in site/src.

- rules/ has the chemistry and its proofs. Start with patch.stet, and then bridge.stet.
- world.stet steps the bridge, the weather, the crew and the railway, all on the CPU.
- draw/ has the shaders, and scene.stet there puts them in order. There are no images or meshes.
- game.stet is the frame loop, controls.stet takes the input, and app.stet is the page.

The page uses Stet's look, icons, dialog, toasts, shortcuts, gestures and zoom buttons. It leaves out
three parts that might have fitted. `Zoomable` scales markup and takes every drag, where this canvas
has to be drawn afresh at each zoom and needs drags for its tools. The books are a few labeled
figures with nothing to sort, so they don't use extra/data_table. Tooltips need a pointer that can
hover, so the chosen tool's advice is always shown in their place.

    stet prove --thorough
    stet test --thorough --scripts    # takes several minutes, since the GPU is drawn in software
