stet 56 sha384:658c0ceddce032c2ec93ad0d6c2df790ca35b82e3f3ce2910de0543e517042ed50e513aa28f6096ac7d51be6bb79e9c1

// The sites that the page may load from or send to. It checks each address against this as it runs (stet doc NEEDS, Pages).
limits site
  may connect to self

  // Only the frame loop makes a world, and it does so once.
  only site/src/game may use site/src/world.World.new

  // There's one bridge, and only its history, before the game begins, can give it a past.
  only site/src/history may use site/src/rules/bridge.Bridge.new, site/src/rules/bridge.Bridge.age
  only site/src/world may use site/src/history.old_bridge

  // After that, the weather and the chemistry go by the world's clock.
  only site/src/world, site/src/history may use site/src/rules/bridge.Bridge.expose
  only site/src/world may use site/src/rules/bridge.Bridge.corrode
  only site/src/world may use site/src/rules/bridge.Bridge.creep

  // And a tool is used only by a worker, for his job.
  only site/src/worker may use site/src/job.Job.apply
  only site/src/job may use site/src/rules/bridge.Bridge.scrape, site/src/rules/bridge.Bridge.wash
  only site/src/job may use site/src/rules/bridge.Bridge.plate, site/src/rules/bridge.Bridge.dry
  only site/src/job, site/src/history may use site/src/rules/bridge.Bridge.paint
  only site/src/job, site/src/history may use site/src/rules/bridge.Bridge.bolt_zinc

  // Only Undo takes a scrape back.
  only site/src/world may use site/src/rules/bridge.Bridge.put_back

  // A new crew comes with a new store of zinc.
  only site/src/world may use site/src/crew.Crew.new

ui site/
