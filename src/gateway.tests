// Compares the gateway's lines with a plain model's, which is written from README.md. The model
// keeps one list of all that was ever sent, and looks through it for overlaps.
import codec
import ./checksum
import ./driver

// ## What's generated
// The ranges are small, so that steps often name the same sensor and replies often meet.

type Slot = Int where 0 <= it <= 3    // A sensor's serial number is its slot in the top two bits.
type Number = Int where 0 <= it <= 2  // An address, or 0 for none.
type Bits = Int where 0 <= it <= 2 or it == 32
type Sleeper = never_sleeps | cycles | dozes
type Audience = numbered(Number) | chosen | all
type Ask = who | measure(tag: u8) | renumber(Number)

table Pause | micros: Int {
  instant   | 0
  short     | 3000
  medium    | 12_000
  long      | 30_000
}

data Plan { is_fast: Bool, delay: Pause, sleeper: Sleeper, number: Number }

type Message = tell(Audience, Ask) | seek(Slot, Bits, only_new: Bool)

type Step =
  | send(Message, timeout: Pause)
  | renumber_slot(Slot, Number, timeout: Pause)
  | wait(Pause)
  | switch_speed

// ## The model

data Device { plan: Plan, number: Int, is_chosen: Bool = false, tag: u8? = none }

// The gateway's slot is -1.
data Talk { slot: Int, is_fast: Bool, start: Int, end: Int }

data Model { devices: List<Device>, talks: List<Talk> = [], now: Int = 0, is_fast: Bool = false }

fn baud_of(is_fast: Bool) -> Int {
  if is_fast { 19_200 } else { 9600 }
}

fn Model.add_talk(edit self, slot: Int, size: Int, start: Int) -> Talk {
  baud = baud_of(@is_fast)
  talk = Talk { slot, is_fast: @is_fast, start, end: start + (size * 10_000_000 + baud - 1) / baud }
  @talks.push(talk)
  talk
}

fn Model.is_clean(self, talk: Talk) -> Bool {
  talk.is_fast == @is_fast
    and @talks.count(other => other.start < talk.end and talk.start < other.end) == 1
}

fn Model.pass_time(edit self, until: Int) {
  @now = max(@now, until)
  while @talks.first_where(talk => talk.start < @now < talk.end) is some(talk) { @now = talk.end }
}

fn Model.is_awake(self, slot: Int, time: Int) -> Bool {
  match @devices[slot].plan.sleeper {
    :never_sleeps => true
    :cycles => time % 50_000 < 30_000
    :dozes => @talks.any(talk => talk.slot == -1 and 0 <= time - talk.end < 20_000)
  }
}

fn Model.hears(self, slot: Int, request: Talk) -> Bool {
  is_busy = @talks.any(talk => talk.slot == slot and talk.end > request.start)
  @is_awake(slot, request.start)
    and not is_busy
    and @devices[slot].plan.is_fast == @is_fast
    and @is_clean(request)
}

// Returns the size of the device's answer.
fn Device.carry_out(edit self, ask: Ask, is_only_choice: Bool) -> Int {
  match ask {
    :who => {}
    :measure(tag) => {
      @tag = tag
      return 7
    }
    :renumber(number) => if is_only_choice { @number = number } else { return 5 }
  }

  8
}

fn Model.send(edit self, message: Message, timeout: Pause) {
  if message is :tell(:all, _) { @pass_time(@talks.map(talk => talk.end).max() else 0) }
  request = @add_talk(-1, bytes_of(message).size, @now)
  chosen = [0, 1, 2, 3].filter(slot => @devices[slot].is_chosen)
  listeners = [0, 1, 2, 3].filter(slot => @hears(slot, request))
  for slot in 0..4 {
    var device = @devices[slot], answer_size = 0
    match message {
      _ if not listeners.has(slot) => device.is_chosen = false
      :seek(wanted, bits, only_new) => {
        ignored = max(2 - bits, 0)
        device.is_chosen =
          slot >> ignored == wanted >> ignored and not (only_new and device.number != 0)
        if device.is_chosen { answer_size = 8 }
      }
      :tell(:numbered(0), _) => device.is_chosen = false  // It isn't a request.
      :tell(:all, ask) => _ = device.carry_out(ask, chosen == [slot])
      :tell(audience, ask) => {
        if audience == :chosen and device.is_chosen
            or audience is :numbered(n) and n == device.number {
          answer_size = device.carry_out(ask, chosen == [slot])
        }
      }
    }

    @devices[slot] = device
    if answer_size > 0 {
      _ = @add_talk(slot, answer_size, request.end + device.plan.delay.micros)
    }
  }

  @pass_time(request.end + timeout.micros)
}

fn bytes_of(message: Message) -> List<u8> {
  match message {
    :seek(slot, bits, only_new) => {
      checksum.seal([0xfe, if only_new { 5 } else { 6 }, u8(bits), u8(slot << 6), 0, 0, 0])
    }
    :tell(audience, ask) => {
      address = match audience {
        :numbered(number) => u8(number)
        :chosen => 0xfd
        :all => 0xff
      }

      match ask {
        :who => checksum.seal([address, 1])
        :measure(tag) => checksum.seal([address, 3, tag])
        :renumber(number) => checksum.seal([address, 4, u8(number)])
      }
    }
  }
}

// ## The model's lines

fn serial_of(slot: Int) -> Text { (slot << 30).hex(8) }

fn address_of(number: Int) -> Text {
  if number == 0 { "new" } else { "{number}" }
}

// What PLUG takes, and SENSORS begins with.
fn Device.description(self, slot: Int) -> Text {
  habit = match @plan.sleeper {
    :never_sleeps => "always"
    :cycles => "cycle:30000us/50000us"
    :dozes => "doze:20000us"
  }

  "{serial_of(slot)} {address_of(@number)} {baud_of(@plan.is_fast)} {@plan.delay.micros}us {habit}"
}

fn Model.sensor_line(self, slot: Int) -> Text {
  state = if @is_awake(slot, @now) { "awake" } else { "asleep" }
  selection = if @devices[slot].is_chosen { " selected" } else { "" }
  "{@devices[slot].description(slot)} {state}{selection}"
}

// All that has started since this time, in order. The gateway comes first in a tie.
fn Model.talks_since(self, time: Int) -> List<Talk> {
  @talks.filter(talk => time <= talk.start < @now).sorted_by(talk => (talk.start, talk.slot != -1))
}

// Talks that are chained together by overlaps make one line.
fn chains(talks: [Talk]) -> List<List<Talk>> {
  var found = List<List<Talk>>()
  for talk in talks {
    if found.last() is some(chain) and chain.any(other => talk.start < other.end) {
      found[found.size - 1].push(talk)
    } else {
      found.push([talk])
    }
  }

  found
}

// ## Running both

fn ask(edit settings: Settings, line: Str) -> List<Text> {
  :command(command) = protocol.parse(line) else panic("{line} isn't a command")
  run(command, edit settings)
}

// Returns the gateway's lines.
fn take_step(edit settings: Settings, edit model: Model, step: Step) -> List<Text> {
  match step {
    :send(message, timeout) => {
      model.send(message, timeout)
      _ = ask(edit settings, "TIMEOUT {timeout.micros}us")
      ask(edit settings, "RAW {codec.hex(bytes_of(message))}")
    }
    :renumber_slot(slot, number, timeout) => {
      model.send(:seek(slot, 32, false), timeout)
      model.send(:tell(:chosen, :renumber(number)), timeout)
      _ = ask(edit settings, "TIMEOUT {timeout.micros}us")
      ask(edit settings, "ASSIGN {serial_of(slot)} {address_of(number)}")
    }
    :wait(pause) => {
      model.pass_time(model.now + pause.micros)
      ask(edit settings, "LISTEN {pause.micros}us")
    }
    :switch_speed => {
      model.is_fast = not model.is_fast
      ask(edit settings, "SPEED {baud_of(model.is_fast)}")
    }
  }
}

fn expect_heard(lines: [Text], model: Model, since: Int) {
  expected = chains(model.talks_since(since))
  expect lines.size == expected.size
  for i, chain in expected {
    words = lines[i].words().list()
    expect words[1..3].join(" ") == "{chain[0].start} {chain.map(talk => talk.end).max() else 0}"
    bytes = codec.from_hex(words[3]) else panic("{lines[i]} has no bytes")
    if model.is_clean(chain[0]) {
      expect checksum.is_valid(bytes)
    } else {
      expect words[0] == if chain[0].slot == -1 { "CLASH" } else { "GARBLED" }
      expect words.size == 4 and not driver.finds_frame(bytes)
    }
  }
}

// The trace has each transmission's start, where a line has only that of the first in its burst.
fn traced_starts() -> List<Int> {
  shared_state.read(Shared, gateway => gateway.trace.page(0).map(entry => entry.transmission.start))
}

test "the gateway agrees with the model" (plans: [Plan; 4], steps: List<Step>)
    with Shared = new(Bus.new()) {
  var settings = Settings {}
  var model = Model { devices: plans.map(plan => Device { plan, number: plan.number }) }
  for slot, device in model.devices { _ = ask(edit settings, "PLUG {device.description(slot)}") }

  for step in steps {
    began = model.now
    lines = take_step(edit settings, edit model, step)
    expect_heard(lines, model, began)
    expect ask(edit settings, "SENSORS") == [0, 1, 2, 3].map(slot => model.sensor_line(slot))
    expect traced_starts() == model.talks_since(0).map(talk => talk.start)

    // No line shows these.
    bus = shared_state.read(Shared, gateway => gateway.bus)
    expect bus.wire.now == model.now
    expect bus.sensors.map(sensor => sensor.sample?.tag) == model.devices.map(device => device.tag)
  }
}
