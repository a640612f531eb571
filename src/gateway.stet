// The state that all callers share, and the commands that they run on it. Each command is one
// change, so no other caller's frame can get into the middle of it.
import shared_state { SharedState, Visitor }
import ./bus { Bus, Rejection, Settings }
import ./protocol { Command }
import ./report
import ./trace { Trace }
import ./wire { Burst }

pub shared port Shared = SharedState<Gateway>

pub type Gateway { bus: Bus, trace: Trace = Trace.new() }
  // **The trace.** Whatever the commands, it has been given all that was on the wire, in order.
  claim @trace.recorded == @bus.wire.history

fn Gateway.visit_tables(edit self, edit visitor: Visitor) { @trace.visit_tables(edit visitor) }

pub fn new(take bus: Bus) -> SharedState<Gateway> {
  proved require bus.wire.history.is_empty()

  shared_state.new(Gateway { bus }, Gateway.visit_tables)
}

// Returns the lines of the reply.
pub fn run(command: Command, edit settings: Settings) -> List<Text> fails Rejection {
  match command {
    :set_speed(speed) => {
      settings.speed = speed
      []
    }
    :set_timeout(timeout) => {
      settings.timeout = timeout
      []
    }
    :send(bytes) => use_wire(bus => bus.exchange(bytes, settings))
    :search(search) => use_wire(bus => bus.exchange(search.encode(), settings))
    :assign(serial, address) => use_wire(bus => bus.assign(serial, address, settings))
    :listen(span) => use_wire(bus => bus.listen(span, settings.speed))
    :trace(after) => {
      shared_state.read(Shared, gateway => gateway.trace.page(after)).map(report.trace_line)
    }
    :plug(profile, address) => {
      shared_state.change(Shared, (gateway, _) => gateway.bus.plug(profile, address))
      []
    }
    :unplug(serial) => {
      shared_state.change(Shared, (gateway, _) => gateway.bus.unplug(serial))
      []
    }
    :sensors => shared_state.read(Shared, gateway => list_sensors(gateway.bus))
    :set_script(serial, script) => {
      shared_state.change(Shared, (gateway, _) => gateway.bus.set_script(serial, script))
      []
    }
    :set_deaf_count(serial, count) => {
      shared_state.change(Shared, (gateway, _) => gateway.bus.set_deaf_count(serial, count))
      []
    }
    :add_noise(span, bytes) => {
      speed = settings.speed
      shared_state.change(Shared, (gateway, _) => gateway.bus.add_noise(span, bytes, speed))
      []
    }
    :cancel_noise => {
      shared_state.change(Shared, (gateway, _) => gateway.bus.cancel_noise())
      []
    }
    :faults => shared_state.read(Shared, gateway => list_faults(gateway.bus))
  }
}

// Every use of the wire goes through here, so that the trace has all of it, and none begins once
// the clock has ended.
fn use_wire(action: pure fn(edit Bus) -> List<Burst>) -> List<Text> fails Rejection {
  shared_state.change(Shared, (gateway, _) => {
    gateway.bus.check_clock()
    bursts = action(edit gateway.bus)
    gateway.trace.record_all(bursts)
    bursts.map(report.burst_line)
  })
}

fn list_sensors(bus: Bus) -> List<Text> {
  bus.sensors.map(sensor => report.sensor_line(sensor, bus.wire.now))
}

fn list_faults(bus: Bus) -> List<Text> {
  script_lines = bus.sensors.filter_map(sensor => {
    serial = sensor.profile.serial
    report.script_line(serial, try bus.scripts.get(serial))
  })

  deaf_lines = bus.sensors.filter_map(report.deaf_line)
  script_lines + deaf_lines + bus.wire.waiting_noise().map(report.noise_line)
}
