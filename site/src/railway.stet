// The trains, which are what the bridge is for.
import ./rules/bridge { Bridge }
import ./rules/patch { full_steel }

pub table Line | label: Str | speed: F32 {
  open         | "Open"     | 22
  slow         | "Slow"     | 9
  closed       | "Closed"   | 9
}

// The inspector counts the patches that have lost half their steel.
table line_for(thin_patches: Int) -> Line {
  0..=59   => :open
  60..=599 => :slow
  else     => :closed
}

const train_length = 75.0

// A train comes from far enough inland to be out of sight.
const start = -70.0
const journey = 460.0 + train_length
const seconds_between_trains = 14.0

// `heading` is 1 for east or -1 for west.
pub data Train { traveled: F32, heading: F32 }

// Where the front of the engine is.
pub fn Train.front(self) -> F32 { 160 + @heading * (start + @traveled - 160) }

pub type Railway {
  pub readonly line: Line = :open,
  pub readonly train: Train? = Train { traveled: 150, heading: 1 },
  pub readonly crossings: Int = 0,
  waited: F32 = 0,
}

pub fn Railway.new() -> Railway { Railway {} }

pub fn Railway.inspect(edit self, bridge: Bridge) {
  @line = line_for(bridge.patches.count(patch => patch.steel < full_steel / 2))
}

// A train that has set out creeps on over a closed line, but no other follows it.
pub fn Railway.step(edit self, seconds: F32) {
  if edit @train is some(train) {
    train.traveled += @line.speed * seconds
    if train.traveled >= journey { (@train, @crossings, @waited) = (none, @crossings + 1, 0) }
  } else {
    @waited += seconds
    if @waited >= seconds_between_trains and @line != :closed {
      @train = Train { traveled: 0, heading: if @crossings % 2 == 0 { 1 } else { -1 } }
    }
  }
}
