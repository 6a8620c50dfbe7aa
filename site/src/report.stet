// The figures that the page shows.
import ./world { World }

pub data Report { zinc: Size = 0, orders: Size = 0 }

pub fn Report.new(world: World) -> Report {
  Report { zinc: world.crew.zinc, orders: world.crew.outstanding().size }
}
