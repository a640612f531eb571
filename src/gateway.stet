// The state that all callers share, and the commands that they run on it. Each command is one
// change, so no other caller's frame can get into the middle of it.
import shared_state { SharedState }
import ./bus { Bus, Rejection }
import ./protocol { Command }
import ./report

pub shared port Shared = SharedState<Gateway>

pub type Gateway { bus: Bus }

pub fn new(take bus: Bus) -> SharedState<Gateway> { shared_state.new(Gateway { bus }) }

// Returns the lines of the reply.
pub fn run(command: Command) -> List<Text> fails Rejection {
  match command {
    :plug(profile, address) => {
      shared_state.change(Shared, (gateway, _) => gateway.bus.plug(profile, address))
      []
    }
    :unplug(serial) => {
      shared_state.change(Shared, (gateway, _) => gateway.bus.unplug(serial))
      []
    }
    :sensors => shared_state.read(Shared, gateway => gateway.bus.sensors.map(report.sensor_line))
  }
}
