// Compares the bus with a plain model, which is written from README.md. The model has no bursts
// and no bytes. It keeps one list of all that was ever sent, and looks through it for overlaps.
import ./driver
import ./sensor { Cycle, Habit }

// ## What's generated
// The ranges are small, so that steps often name the same sensor and replies often meet.

type Slot = Int where 0 <= it <= 3    // A sensor's serial number is its slot in the top two bits.
type Number = Int where 0 <= it <= 2  // An address, or 0 for none.
type Bits = Int where 0 <= it <= 2
type Sleeper = never_sleeps | cycles | dozes
type Audience = numbered(Number) | chosen | all
type Ask = who | measure(tag: u8) | renumber(Number)

table Pause | micros: Int {
  instant   | 0
  short     | 3000
  medium    | 12_000
  long      | 30_000
}

data Plan { is_fast: Bool, delay: Pause, sleeper: Sleeper, number: Number }

type Message = tell(Audience, Ask) | seek(Slot, Bits, only_new: Bool)

type Step =
  | send(Message, timeout: Pause)
  | renumber_slot(Slot, Number, timeout: Pause)
  | wait(Pause)
  | switch_speed

// ## The model

data Device { plan: Plan, number: Int, is_chosen: Bool = false, tag: u8? = none }

// The gateway's slot is -1.
data Talk { slot: Int, is_fast: Bool, start: Int, end: Int }

data Model { devices: List<Device>, talks: List<Talk> = [], now: Int = 0, is_fast: Bool = false }

fn Model.add_talk(edit self, slot: Int, size: Int, start: Int) -> Talk {
  baud = if @is_fast { 19_200 } else { 9600 }
  talk = Talk { slot, is_fast: @is_fast, start, end: start + (size * 10_000_000 + baud - 1) / baud }
  @talks.push(talk)
  talk
}

fn Model.is_clean(self, talk: Talk) -> Bool {
  talk.is_fast == @is_fast
    and @talks.count(other => other.start < talk.end and talk.start < other.end) == 1
}

fn Model.pass_time(edit self, until: Int) {
  @now = max(@now, until)
  while @talks.first_where(talk => talk.start < @now < talk.end) is some(talk) { @now = talk.end }
}

fn Model.hears(self, slot: Int, request: Talk) -> Bool {
  plan = @devices[slot].plan
  is_awake = match plan.sleeper {
    :never_sleeps => true
    :cycles => request.start % 50_000 < 30_000
    :dozes => @talks.any(talk => talk.slot == -1 and 0 <= request.start - talk.end < 20_000)
  }

  is_busy = @talks.any(talk => talk.slot == slot and talk.end > request.start)
  is_awake and not is_busy and plan.is_fast == @is_fast and @is_clean(request)
}

// Returns the size of the device's answer.
fn Device.carry_out(edit self, ask: Ask, is_only_choice: Bool) -> Int {
  match ask {
    :who => {}
    :measure(tag) => {
      @tag = tag
      return 7
    }
    :renumber(number) => if is_only_choice { @number = number } else { return 5 }
  }

  8
}

fn Model.send(edit self, message: Message, size: Int, timeout: Pause) {
  if message is :tell(:all, _) { @pass_time(@talks.map(talk => talk.end).max() else 0) }
  request = @add_talk(-1, size, @now)
  chosen = [0, 1, 2, 3].filter(slot => @devices[slot].is_chosen)
  listeners = [0, 1, 2, 3].filter(slot => @hears(slot, request))
  for slot in 0..4 {
    var device = @devices[slot], answer_size = 0
    match message {
      _ if not listeners.has(slot) => device.is_chosen = false
      :seek(wanted, bits, only_new) => {
        device.is_chosen =
          slot >> (2 - bits) == wanted >> (2 - bits) and not (only_new and device.number != 0)
        if device.is_chosen { answer_size = 8 }
      }
      :tell(:numbered(0), _) => device.is_chosen = false  // It isn't a request.
      :tell(:all, ask) => _ = device.carry_out(ask, chosen == [slot])
      :tell(audience, ask) => {
        if audience == :chosen and device.is_chosen
            or audience is :numbered(n) and n == device.number {
          answer_size = device.carry_out(ask, chosen == [slot])
        }
      }
    }

    @devices[slot] = device
    if answer_size > 0 {
      _ = @add_talk(slot, answer_size, request.end + device.plan.delay.micros)
    }
  }

  @pass_time(request.end + timeout.micros)
}

// ## Running both

fn serial_of(slot: Int) -> Serial { Serial(slot << 30) }

fn address_of(number: Int) -> Address? { Address.of(u8(number)) }

fn speed_of(is_fast: Bool) -> Speed {
  if is_fast { :baud_19200 } else { :baud_9600 }
}

fn profile_of(slot: Int, plan: Plan) -> Profile {
  habit: Habit = match plan.sleeper {
    :never_sleeps => :always_awake
    :cycles => :cycle(Cycle { awake: 30_000, period: 50_000 })
    :dozes => :doze(20_000)
  }

  Profile {
    serial: serial_of(slot),
    speed: speed_of(plan.is_fast),
    delay: plan.delay.micros,
    habit,
  }
}

fn bytes_of(message: Message) -> List<u8> {
  match message {
    :seek(slot, bits, only_new) => {
      checksum.seal([0xfe, if only_new { 5 } else { 6 }, u8(bits), u8(slot << 6), 0, 0, 0])
    }
    :tell(audience, ask) => {
      address = match audience {
        :numbered(number) => u8(number)
        :chosen => 0xfd
        :all => 0xff
      }

      match ask {
        :who => checksum.seal([address, 1])
        :measure(tag) => checksum.seal([address, 3, tag])
        :renumber(number) => checksum.seal([address, 4, u8(number)])
      }
    }
  }
}

fn take_step(edit bus: Bus, edit model: Model, step: Step) -> List<Burst> {
  speed = speed_of(model.is_fast)
  match step {
    :send(message, timeout) => {
      model.send(message, bytes_of(message).size, timeout)
      bus.exchange(bytes_of(message), Settings { speed, timeout: timeout.micros })
    }
    :renumber_slot(slot, number, timeout) => {
      model.send(:seek(slot, 2, false), 9, timeout)
      model.send(:tell(:chosen, :renumber(number)), 5, timeout)
      bus.assign(serial_of(slot), address_of(number), Settings { speed, timeout: timeout.micros })
    }
    :wait(pause) => {
      model.pass_time(model.now + pause.micros)
      bus.listen(pause.micros, speed)
    }
    :switch_speed => {
      model.is_fast = not model.is_fast
      []
    }
  }
}

test "the bus agrees with the model" (plans: [Plan; 4], steps: List<Step>) {
  var bus = Bus.new()
  var model = Model { devices: plans.map(plan => Device { plan, number: plan.number }) }
  for slot, plan in plans { bus.plug(profile_of(slot, plan), address_of(plan.number)) }

  for step in steps {
    began = model.now
    bursts = take_step(edit bus, edit model, step)
    expect bus.wire.now == model.now

    talks =
      model.talks.filter(talk => began <= talk.start < model.now).sorted_by(talk => talk.start)
    expect bursts.flat_map(burst => burst.parts.map(part => part.start))
      == talks.map(talk => talk.start)
    expect bursts
        .filter(burst => checksum.is_valid(burst.heard))
        .map(burst => (burst.start, burst.end))
      == talks.filter(talk => model.is_clean(talk)).map(talk => (talk.start, talk.end))
    expect bursts.all(burst => burst.fate is :intact or not driver.finds_frame(burst.heard))
    expect bus.sensors.map(sensor => (sensor.address, sensor.is_selected, sensor.sample?.tag))
      == model.devices.map(device => (address_of(device.number), device.is_chosen, device.tag))
  }
}

test "a clash extends neither the timeout nor a dozer's idle time" {
  var bus = Bus.new()
  bus.plug(Profile { serial: 2, speed: :baud_9600, delay: 0, habit: :doze(10_000) }, 2)
  bus.plug(Profile { serial: 1, speed: :baud_9600, delay: 0 }, 1)
  _ = bus.exchange(checksum.seal([1, 1]), Settings { timeout: 0 })
  bursts = bus.exchange(checksum.seal([1, 1]), Settings { timeout: 10_000 })
  expect bursts.map(burst => (burst.start, burst.end, burst.fate)) == [(4167, 12_501, :collided)]
  expect bus.wire.now == 2 * 4167 + 10_000
  expect not bus.sensors[0].is_awake(bus.wire.now)
}

test "the bus is full once every address could be taken" {
  var bus = Bus.new()
  profile = Profile { serial: 0, speed: :baud_9600, delay: 0 }
  for serial in 1..=247 {
    bus.plug(Profile { ..profile, serial: Serial(serial) }, none)
  }

  expect bus.plug(profile, none) fails :bus_full
  bus.unplug(1)
  bus.plug(profile, none)
}
