// Compares the gateway's lines with a plain model's, which is written from README.md. The model
// keeps one list of all that was ever sent, and looks through it for overlaps.
import codec
import ./checksum
import ./driver

// ## What's generated
// The ranges are small, so that actions often name the same sensor and replies often meet.

type Slot = Int where 0 <= it <= 3    // A sensor's serial number is its slot in the top two bits.
type Number = Int where 0 <= it <= 2  // An address, or 0 for none.
type Bits = Int where 0 <= it <= 2 or it == 32
type Sleeper = never_sleeps | cycles | dozes
type Audience = numbered(Number) | chosen | all
type Ask = who | recall | measure(tag: u8) | renumber(Number) | nonsense

table Pause | micros: Int {
  instant   | 0
  short     | 3000
  medium    | 12_000
  long      | 30_000
}

data Plan { is_fast: Bool, delay: Pause, sleeper: Sleeper, number: Number }

type Message = tell(Audience, Ask) | seek(Slot, Bits, only_new: Bool)

type Index = Int where 0 <= it <= 7
type Kept = Int where 1 <= it <= 7
type Trick = behave | swallow | dawdle(Pause) | stop_after(Kept) | invert(Index)
type Tricks = List<Trick> where it.size <= 4

type Misses = Int where 0 <= it <= 3  // how many frames, or 0 for none

type Static = stray(u8) | mimic(Message)

// One command from a caller.
type Action =
  | send(Message, timeout: Pause)
  | assign(Slot, Number, timeout: Pause)
  | wait(Pause)
  | switch_speed
  | plug(Slot, Plan)
  | unplug(Slot)
  | script(Slot, Tricks, repeats: Bool)
  | deafen(Slot, Misses)
  | disturb(Pause, Static)
  | hush

// ## The model

const end_of_time = 9_000_000_000_000_000_000

data Reading { tag: u8, value: Int }

data Device {
  slot: Slot,
  plan: Plan,
  plugged_at: Int,
  number: Int,
  is_chosen: Bool = false,
  reading: Reading? = none,
  tricks: List<Trick> = [],  // as they were given
  repeats: Bool = false,
  answer_count: Int = 0,  // since then
  misses_left: Int = 0,
}

// A reply's code and data, and the words that spell them out.
data Answer { bytes: List<u8>, words: Text }

type Talker = gateway | device(Slot) | noise

data Talk {
  talker: Talker,
  is_fast: Bool,
  bytes: List<u8>,
  start: Int,
  words: Text = "",
  delay: Int = 0,
  is_late: Bool = false,
  trick: Trick = :behave,
}

data Model {
  devices: List<Device> = [],
  talks: List<Talk> = [],
  now: Int = 0,
  is_fast: Bool = false,
}

fn baud_of(is_fast: Bool) -> Int {
  if is_fast { 19_200 } else { 9600 }
}

fn Talk.end(self) -> Int {
  @start + (@bytes.size * 10_000_000).ceil_div(baud_of(@is_fast))
}

fn Model.is_alone(self, talk: Talk) -> Bool {
  @talks.count(other => other.start < talk.end() and talk.start < other.end()) == 1
}

fn Talk.is_damaged(self) -> Bool { @talker is :noise or @trick is :stop_after(_) | :invert(_) }

fn Model.is_readable(self, talk: Talk) -> Bool { talk.is_fast == @is_fast and @is_alone(talk) }

fn Model.is_clean(self, talk: Talk) -> Bool { @is_readable(talk) and not talk.is_damaged() }

fn Model.pass_time(edit self, until: Int) {
  @now = max(@now, until)
  while @talks.first_where(talk => talk.start < @now < talk.end()) is some(talk) {
    @now = talk.end()
  }
}

fn Model.is_awake(self, device: Device, time: Int) -> Bool {
  match device.plan.sleeper {
    :never_sleeps => true
    :cycles => time % 50_000 < 30_000
    :dozes => @talks.any(talk => {
      talk.talker is :gateway
        and device.plugged_at <= talk.start
        and 0 <= time - talk.end() < 20_000
    })
  }
}

fn Model.hears(self, device: Device, request: Talk) -> Bool {
  is_busy = @talks.any(talk => talk.talker == :device(device.slot) and talk.end() > request.start)
  @is_awake(device, request.start)
    and not is_busy
    and device.plan.is_fast == @is_fast
    and @is_clean(request)
}

fn Model.noise_to_come(self) -> List<Talk> {
  @talks.filter(talk => talk.talker is :noise and talk.start >= @now).sorted_by(talk => talk.start)
}

fn Device.tricks_left(self) -> List<Trick> {
  count = if @repeats { @tricks.size } else { max(@tricks.size - @answer_count, 0) }
  List.filled_by(count, i => @tricks[(@answer_count + i) % @tricks.size])
}

fn Trick.bytes_sent(self, reply: [u8]) -> List<u8> {
  var sent = List<u8>()
  for index, byte in reply {
    if self is :stop_after(kept) and (index == kept or index == reply.size - 1) { break }
    is_inverted =
      self is :invert(wanted) and (index == wanted or index < wanted and index == reply.size - 1)
    sent.push(if is_inverted { 255 - byte } else { byte })
  }

  sent
}

fn naming(slot: Slot, code: u8, word: Str) -> Answer {
  Answer { bytes: [code, u8(slot << 6), 0, 0, 0], words: "{word}={serial_of(slot)}" }
}

fn refusal(code: u8, word: Str) -> Answer {
  Answer { bytes: [0xff, code], words: "refused={word}" }
}

fn Device.last_reading(self) -> Answer {
  Reading { tag, value } = @reading else return refusal(2, "no_sample")
  Answer { bytes: [0x82, tag, u8(value / 256), u8(value % 256)], words: "tag={tag} value={value}" }
}

// README.md doesn't give the temperatures. Each sensor's climbs for five minutes, and then falls.
fn temperature(slot: Slot, time: Int) -> Int {
  seconds = time / 1_000_000 % 600
  1800 + (slot << 30) % 700 + min(seconds, 600 - seconds)
}

fn Device.carry_out(edit self, ask: Ask, is_only_choice: Bool, time: Int) -> Answer {
  match ask {
    :who => naming(@slot, 0x81, "serial")
    :recall => @last_reading()
    :measure(tag) => {
      @reading = Reading { tag, value: temperature(@slot, time) }
      @last_reading()
    }
    :renumber(number) => {
      if not is_only_choice { return refusal(3, "not_alone") }
      @number = number
      naming(@slot, 0x84, "assigned")
    }
    :nonsense => refusal(1, "malformed")
  }
}

fn Model.send(edit self, message: Message, timeout: Pause) {
  if message is :tell(:all, _) { @pass_time(@talks.map(talk => talk.end()).max() else 0) }
  request = Talk { talker: :gateway, is_fast: @is_fast, bytes: bytes_of(message), start: @now }
  @talks.push(request)
  deadline = request.end() + timeout.micros
  chosen = @devices.filter(device => device.is_chosen).map(device => device.slot)
  listeners = @devices.filter(device => @hears(device, request)).map(device => device.slot)
  for edit device in @devices {
    slot = device.slot
    var answer: Answer? = none
    match message {
      _ if not listeners.has(slot) => device.is_chosen = false
      :tell(:numbered(0), _) => device.is_chosen = false  // It isn't a request.
      :tell(:all, ask) => _ = device.carry_out(ask, chosen == [slot], request.end())
      _ if device.misses_left > 0 => {
        device.misses_left -= 1
        device.is_chosen = false
      }
      :seek(wanted, bits, only_new) => {
        ignored = max(2 - bits, 0)
        device.is_chosen =
          slot >> ignored == wanted >> ignored and not (only_new and device.number != 0)
        if device.is_chosen { answer = naming(slot, 0x81, "serial") }
      }
      :tell(audience, ask) => {
        if audience == :chosen and device.is_chosen
            or audience is :numbered(n) and n == device.number {
          answer = device.carry_out(ask, chosen == [slot], request.end())
        }
      }
    }

    Answer { bytes, words } = answer else continue
    trick = device.tricks_left().first() else :behave
    device.answer_count += 1
    if trick is :swallow { continue }
    delay = device.plan.delay.micros + (if trick is :dawdle(pause) { pause.micros } else { 0 })
    @talks.push(Talk {
      talker: :device(slot),
      is_fast: device.plan.is_fast,
      bytes: trick.bytes_sent(checksum.seal(concat([[u8(device.number)], bytes]))),
      start: request.end() + delay,
      words: "from={address_of(device.number)} {words}",
      delay,
      is_late: request.end() + delay >= deadline,
      trick,
    })
  }

  @pass_time(deadline)
}

fn Model.has(self, slot: Slot) -> Bool { @devices.any(device => device.slot == slot) }

// Returns the error that the action gets, if it's refused. The first that applies wins.
fn Model.error_for(self, action: Action) -> Text? {
  match action {
    :send(_, _) | :assign(_, _, _) | :wait(_) | :disturb(_, _) if @now >= end_of_time =>
      "clock_ended"
    :disturb(_, _) if @noise_to_come().size == 16 => "too_much_noise"
    :plug(slot, _) if @has(slot) => "duplicate_serial"
    :unplug(slot) | :script(slot, _, _) | :deafen(slot, _) if not @has(slot) => "no_such_sensor"
    else => none
  }
}

// Carries out an action that isn't refused.
fn Model.apply(edit self, action: Action) {
  now = @now
  match action {
    :send(message, timeout) => @send(message, timeout)
    :assign(slot, number, timeout) => {
      @send(:seek(slot, 32, false), timeout)
      @send(:tell(:chosen, :renumber(number)), timeout)
    }
    :wait(pause) => @pass_time(now + pause.micros)
    :switch_speed => @is_fast = not @is_fast
    :plug(slot, plan) => @devices.push(Device { slot, plan, plugged_at: now, number: plan.number })
    :unplug(slot) => {
      @devices.retain(device => device.slot != slot)
      @talks.retain(talk => talk.talker != :device(slot) or talk.start < now)
    }
    :script(slot, tricks, repeats) => {
      edit device = @devices.first_where(each => each.slot == slot) else panic("no such device")
      device = Device { ..device, tricks, repeats, answer_count: 0 }
    }
    :deafen(slot, misses) => {
      edit device = @devices.first_where(each => each.slot == slot) else panic("no such device")
      device.misses_left = misses
    }
    :disturb(pause, static) => {
      start = now + pause.micros
      @talks.push(Talk { talker: :noise, is_fast: @is_fast, bytes: static.bytes(), start })
    }
    :hush => @talks.retain(talk => talk.talker is not :noise or talk.start < now)
  }
}

fn Static.bytes(self) -> List<u8> {
  match self {
    :stray(byte) => [byte]
    :mimic(message) => bytes_of(message)
  }
}

fn bytes_of(message: Message) -> List<u8> {
  match message {
    :seek(slot, bits, only_new) => {
      checksum.seal([0xfe, if only_new { 5 } else { 6 }, u8(bits), u8(slot << 6), 0, 0, 0])
    }
    :tell(audience, ask) => {
      address = match audience {
        :numbered(number) => u8(number)
        :chosen => 0xfd
        :all => 0xff
      }

      match ask {
        :who => checksum.seal([address, 1])
        :recall => checksum.seal([address, 2])
        :measure(tag) => checksum.seal([address, 3, tag])
        :renumber(number) => checksum.seal([address, 4, u8(number)])
        :nonsense => checksum.seal([address, 0x77])
      }
    }
  }
}

// ## The model's lines

fn serial_of(slot: Slot) -> Text { (slot << 30).hex(8) }

fn address_of(number: Int) -> Text {
  if number == 0 { "new" } else { "{number}" }
}

// What PLUG takes, and SENSORS begins with.
fn description(slot: Slot, number: Int, plan: Plan) -> Text {
  habit = match plan.sleeper {
    :never_sleeps => "always"
    :cycles => "cycle:30000us/50000us"
    :dozes => "doze:20000us"
  }

  "{serial_of(slot)} {address_of(number)} {baud_of(plan.is_fast)} {plan.delay.micros}us {habit}"
}

fn Model.sensor_line(self, device: Device) -> Text {
  state = if @is_awake(device, @now) { "awake" } else { "asleep" }
  selection = if device.is_chosen { " selected" } else { "" }
  "{description(device.slot, device.number, device.plan)} {state}{selection}"
}

fn Trick.word(self) -> Text {
  match self {
    :behave => "ok"
    :swallow => "drop"
    :dawdle(pause) => "slow:{pause.micros}us"
    :stop_after(kept) => "cut:{kept}"
    :invert(index) => "flip:{index + 1}"
  }
}

// What FAULT takes, and FAULTS lists.
fn script_text(slot: Slot, tricks: [Trick], repeats: Bool) -> Text {
  if tricks.is_empty() { return "{serial_of(slot)} none" }
  ending = if repeats { " repeat" } else { "" }
  "{serial_of(slot)} {tricks.map(trick => trick.word()).join(" ")}{ending}"
}

fn Model.fault_lines(self) -> List<Text> {
  flaky = @devices.filter(device => not device.tricks_left().is_empty())
  deaf = @devices.filter(device => device.misses_left > 0)
  flaky.map(device => script_text(device.slot, device.tricks_left(), device.repeats))
    + deaf.map(device => "deaf {serial_of(device.slot)} {device.misses_left}")
    + @noise_to_come().map(talk => {
      "noise {talk.start} {talk.end()} {baud_of(talk.is_fast)} {codec.hex(talk.bytes)}"
    })
}

fn Talk.intact_line(self) -> Text {
  heard = "{@start} {@end()} {codec.hex(@bytes)}"
  if @talker is :gateway { return "SENT {heard}" }
  label = if @is_late { "LATE" } else { "REPLY" }
  "{label} {heard} {@words}"
}

fn Model.trace_line(self, number: Int, talk: Talk) -> Text {
  fate = if @is_clean(talk) {
    "intact"
  } else if @is_readable(talk) {
    "damaged"
  } else if @is_alone(talk) {
    "wrong_speed"
  } else {
    "collided"
  }

  lateness = if talk.is_late { " late" } else { "" }
  blame = if talk.trick is :behave { "" } else { " fault={talk.trick.word().cut(':').0}" }
  sender = match talk.talker {
    :gateway => "gateway"
    :noise => "noise"
    :device(slot) => "{serial_of(slot)} delay={talk.delay}{lateness}{blame}"
  }

  "{number} {talk.start} {talk.end()} {baud_of(talk.is_fast)} {fate} {codec.hex(talk.bytes)} {sender}"
}

// All that has started since this time, in order. The gateway comes first in a tie.
fn Model.talks_since(self, time: Int) -> List<Talk> {
  started = @talks.filter(talk => time <= talk.start < @now)
  started.sorted_by(talk => (talk.start, talk.talker is not :gateway))
}

// Talks that are chained together by overlaps make one line.
fn chains(talks: [Talk]) -> List<List<Talk>> {
  var found = List<List<Talk>>()
  for talk in talks {
    if found.last() is some(chain) and chain.any(other => talk.start < other.end()) {
      found[found.size - 1].push(talk)
    } else {
      found.push([talk])
    }
  }

  found
}

// ## Running both

fn ask(edit settings: Settings, line: Str) -> List<Text> {
  :command(command) = protocol.parse(line) else panic("{line} isn't a command")
  run(command, edit settings) catch rejection { ["ERR {rejection.name}"] }
}

fn Model.command_for(self, action: Action) -> Text {
  match action {
    :send(:seek(slot, bits, true), _) => "SEARCH {serial_of(slot)}/{bits}"
    :send(:seek(slot, bits, false), _) => "SEARCH {serial_of(slot)}/{bits} all"
    :send(message, _) => "RAW {codec.hex(bytes_of(message))}"
    :assign(slot, number, _) => "ASSIGN {serial_of(slot)} {address_of(number)}"
    :wait(pause) => "LISTEN {pause.micros}us"
    :switch_speed => "SPEED {baud_of(not @is_fast)}"
    :plug(slot, plan) => "PLUG {description(slot, plan.number, plan)}"
    :unplug(slot) => "UNPLUG {serial_of(slot)}"
    :script(slot, tricks, repeats) => "FAULT {script_text(slot, tricks, repeats)}"
    :deafen(slot, 0) => "DEAF {serial_of(slot)} none"
    :deafen(slot, misses) => "DEAF {serial_of(slot)} {misses}"
    :disturb(pause, static) => "NOISE {pause.micros}us {codec.hex(static.bytes())}"
    :hush => "NOISE none"
  }
}

// Takes the action in both, and compares what it's answered with.
fn take_action(edit settings: Settings, edit model: Model, action: Action) {
  if action is :send(_, timeout) | :assign(_, _, timeout) {
    expect ask(edit settings, "TIMEOUT {timeout.micros}us") == []
  }

  lines = ask(edit settings, model.command_for(action))
  if model.error_for(action) is some(error) {
    expect lines == ["ERR {error}"]
    return
  }

  // An action that takes no time hears nothing, and so has no lines.
  began = model.now
  model.apply(action)
  expect_heard(lines, model, began)

  // A driver can trust a confirmation, even a late one, if it names both.
  if action is :assign(slot, number, _) {
    confirmation = "from={address_of(number)} assigned={serial_of(slot)}"
    if lines.any(line => line.ends_with(confirmation)) {
      expect model.devices.any(device => device.slot == slot and device.number == number)
    }
  }
}

fn expect_heard(lines: [Text], model: Model, since: Int) {
  expected = chains(model.talks_since(since))
  expect lines.size == expected.size
  for i, chain in expected {
    if model.is_clean(chain[0]) {
      expect lines[i] == chain[0].intact_line()
      continue
    }

    label = if chain[0].talker is :gateway { "CLASH" } else { "GARBLED" }
    (heading, hex) = lines[i].cut_last(' ')
    expect heading == "{label} {chain[0].start} {chain.map(talk => talk.end()).max() else 0}"
    expect codec.from_hex(hex else "") is some(bytes) and not driver.finds_frame(bytes)

    // The model has no UART, so it only knows the bytes of a talk that's alone and at its speed.
    if model.is_readable(chain[0]) { expect hex == codec.hex(checksum.spoil(chain[0].bytes)) }
  }
}

fn expect_traced(edit settings: Settings, model: Model, since: Int) {
  earlier = model.talks.count(talk => talk.start < since)
  talks = model.talks_since(since)
  expect ask(edit settings, "TRACE {earlier}")
    == List.filled_by(talks.size, i => model.trace_line(earlier + 1 + i, talks[i]))
}

fn expect_agreement(plans: [Plan], actions: [Action]) {
  var settings = Settings {}
  var model = Model { now: shared_state.read(Shared, gateway => gateway.bus.wire.now) }
  for slot, plan in plans { take_action(edit settings, edit model, :plug(slot, plan)) }

  // The last waits bring out every reply that's still owed.
  for action in actions + [:wait(:long), :wait(:long)] {
    began = model.now
    take_action(edit settings, edit model, action)
    expect ask(edit settings, "SENSORS") == model.devices.map(device => model.sensor_line(device))
    expect ask(edit settings, "FAULTS") == model.fault_lines()
    expect_traced(edit settings, model, began)

    // No line shows these.
    bus = shared_state.read(Shared, gateway => gateway.bus)
    expect bus.wire.now == model.now
    expect bus.sensors.map(sensor => sensor.sample?.tag)
      == model.devices.map(device => device.reading?.tag)
  }
}

with Shared = new(Bus.new())

test "the gateway agrees with the model" (plans: [Plan; 4], actions: List<Action>) {
  expect_agreement(plans, actions)
}

// Generated actions seldom find several replies owed, so here every action is tried just then.
test "the gateway agrees with the model while replies are owed" (actions: List<Action>) {
  plan = Plan { is_fast: false, delay: :instant, sleeper: :never_sleeps, number: 1 }
  plans = Pause.all.map(delay => Plan { ..plan, delay })
  everyone: Action = :send(:seek(0, 0, false), :instant)
  rounds = actions.flat_map(action => [everyone, action, :wait(:long), :wait(:long)])
  expect_agreement(plans, rounds)
}

// Nor do they often spend a whole script, so here every sensor has one, and is asked often.
test "the gateway agrees with the model when every sensor is flaky" (
  sensors: [(Pause, Tricks, Bool); 4],
  actions: List<(Action, Pause)>,
) {
  var plans = List<Plan>(), all_actions = List<Action>()
  for slot, (delay, tricks, repeats) in sensors {
    plans.push(Plan { is_fast: false, delay, sleeper: :never_sleeps, number: 1 })
    all_actions.push(:script(slot, tricks, repeats))
  }

  for (action, timeout) in actions {
    all_actions.extend([action, :send(:seek(0, 0, false), timeout)])
  }

  expect_agreement(plans, all_actions)
}

// Nor do they often send much to a deaf sensor, so here one is made deaf before each two frames.
test "the gateway agrees with the model when sensors are often deaf" (
  plans: [Plan; 4],
  rounds: List<(Slot, Misses, Action, [(Message, Pause); 2])>,
) {
  var actions = List<Action>()
  for (slot, misses, action, frames) in rounds {
    actions.extend([:deafen(slot, misses), action])
    for (message, timeout) in frames { actions.push(:send(message, timeout)) }
  }

  expect_agreement(plans, actions)
}

// The clock is this close to its end, so that the actions often cross it.
type TimeLeft = Int where 0 <= it <= 200_000

test "the gateway agrees with the model as the clock ends" (
  left: TimeLeft,
  plans: [Plan; 4],
  actions: List<Action>,
) {
  with Shared = new(Bus.new(end_of_time - left)) { expect_agreement(plans, actions) }
}

type ClockReading = Int where 0 <= it

test "the gateway agrees with the model whatever the clock reads" (
  now: ClockReading,
  plans: [Plan; 4],
  actions: List<Action>,
) {
  with Shared = new(Bus.new(now)) { expect_agreement(plans, actions) }
}
