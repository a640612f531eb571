// One simulated device.
import ./frame { Address, Answer, Order, Reply, Request, Sample, Search, Serial, Target }
import ./timing { Span, Speed, Time, second }

// The sensor is awake for the first part of each period, counting from time zero.
pub data Cycle { awake: Span, period: Span } where 0 < awake <= period

pub type Habit =
  | always_awake
  | cycle(Cycle)
  | doze(idle: Span)  // It sleeps until a frame wakes it, and again when the gateway goes quiet.

// What a sensor is built with, and never changes.
pub data Profile {
  serial: Serial,
  speed: Speed,
  delay: Span,  // from the end of a request to the start of the reply
  habit: Habit = :always_awake,
}

// How many more frames a sensor is to miss, of those that it would otherwise hear.
pub type DeafCount = u8

pub type Sensor {
  pub readonly profile: Profile,
  pub readonly address: Address?,  // A newcomer has none.
  pub readonly is_selected: Bool = false,
  pub readonly sample: Sample? = none,
  pub readonly deaf_count: DeafCount = 0,
  last_frame_end: Time? = none,  // of any frame from the gateway, heard or not
}

pub fn Sensor.new(profile: Profile, address: Address?) -> Sensor { Sensor { profile, address } }

// Claims use this, and not `is_awake`, so that a slip in the code can't change what they say.
pub spec fn Sensor.can_hear(self, speed: Speed, time: Int) -> Bool {
  is_asleep = match @profile.habit {
    :always_awake => false
    :cycle(cycle) => time.floor_mod(cycle.period) >= cycle.awake
    :doze(idle) => @last_frame_end is not some(end) or time - end >= idle
  }

  @profile.speed == speed and not is_asleep
}

// The sensor as it is once a frame has ended at this time, if the frame changes nothing else.
pub spec fn Sensor.after_frame(self, end: Time) -> Sensor { Sensor { ..self, last_frame_end: end } }

pub fn Sensor.is_awake(self, now: Int) -> Bool {
  match @profile.habit {
    :always_awake => true
    :cycle(cycle) => now.floor_mod(cycle.period) < cycle.awake
    :doze(idle) => @last_frame_end is some(end) and now < end + idle
  }
}

pub fn Sensor.is_listening(self, speed: Speed, now: Int) -> Bool {
  claim result == @can_hear(speed, now)

  @profile.speed == speed and @is_awake(now)
}

pub spec fn Sensor.with_deaf_count(self, deaf_count: DeafCount) -> Sensor {
  Sensor { ..self, deaf_count }
}

pub fn Sensor.set_deaf_count(edit self, count: DeafCount) { @deaf_count = count }

// The request is the one that the sensor would hear if it weren't deaf.
pub spec fn Sensor.is_deaf_to(self, request: Request?) -> Bool {
  @deaf_count > 0 and request is some(:search(_) | :order(:unit(_) | :selected, _))
}

pub spec fn Sensor.unless_deaf(self, request: Request?) -> Request? {
  if @is_deaf_to(request) { none } else { request }
}

// The count goes down by one for a frame that's missed just by being deaf, and for no other.
pub spec fn has_counted(before: Sensor, after: Sensor, request: Request?) -> Bool {
  after.deaf_count == before.deaf_count - Int(before.is_deaf_to(request))
}

pub fn Sensor.is_sought_by(self, search: Search) -> Bool {
  search.matches(@profile.serial) and (search.scope is :any_sensor or @address is none)
}

// The order that this sensor is to carry out, if the request has one for it.
pub spec fn Sensor.order_in(self, request: Request?) -> Order? {
  match request {
    some(:order(:unit(address), order)) if @address == address => order
    some(:order(:selected, order)) if @is_selected => order
    some(:order(:everyone, order)) => order
    else => none
  }
}

// The sensor has done all that the order asks, and nothing else.
pub spec fn has_obeyed(before: Sensor, after: Sensor, order: Order?, is_lone_choice: Bool) -> Bool {
  match order {
    some(:set_address(address)) if is_lone_choice =>
      after.address == address and after.sample == before.sample
    some(:sample(tag)) => after.address == before.address and after.sample?.tag == tag
    else => after.address == before.address and after.sample == before.sample
  }
}

// The request is none if the sensor missed it.
pub spec fn has_acted(
  before: Sensor,
  after: Sensor,
  request: Request?,
  is_lone_choice: Bool,
) -> Bool {
  should_be_selected = match request {
    none => false
    some(:search(search)) => search.is_prefix_of(before.profile.serial)
      and not (search.scope is :newcomers and before.address is not none)
    some(:order(_, _)) => before.is_selected
  }

  after.profile == before.profile
    and after.is_selected == should_be_selected
    and has_obeyed(before, after, before.order_in(request), is_lone_choice)
}

// What a sensor that has acted on a request should say. It answers a search that selects it and an
// order that's for it, but never a broadcast.
pub spec fn due_reply(
  before: Sensor,
  after: Sensor,
  request: Request?,
  is_lone_choice: Bool,
) -> Reply? {
  serial = before.profile.serial
  if request is some(:order(:everyone, _)) { return none }
  answer: Answer = match before.order_in(request) {
    none if request is some(:search(_)) and after.is_selected => :identity(serial)
    none => return none
    some(:identify) => :identity(serial)
    some(:read | :sample(_)) => if after.sample is some(sample) {
      :reading(sample)
    } else {
      :refused(:no_sample)
    }
    some(:set_address(_)) => if is_lone_choice { :assigned(serial) } else { :refused(:not_alone) }
    some(:malformed) => :refused(:malformed)
  }

  Reply { from: after.address, answer }
}

// Every sensor is given every frame from the gateway, at its end. The request is none if this one
// couldn't hear it or make sense of it, deafness aside. The count is of the whole wire, as the
// frame began. Returns the sensor's reply.
pub fn Sensor.receive(edit self, request: Request?, now: Time, selected_count: Size) -> Reply? {
  spec is_lone_choice = old @is_selected and selected_count == 1
  spec heard = (old self).unless_deaf(request)
  claim has_acted(old self, self, heard, is_lone_choice)
  claim result == due_reply(old self, self, heard, is_lone_choice)
  claim has_counted(old self, self, request)
  claim self == @after_frame(now)

  @last_frame_end = now  // This wakes a dozing sensor, though too late for it to hear the frame.

  match @hear(request) {
    none => {
      // It may have missed a search. If it stayed selected, it'd be an unseen second choice.
      @is_selected = false
      none
    }
    some(:search(search)) => {
      @is_selected = @is_sought_by(search)
      if @is_selected { Reply { from: @address, answer: :identity(@profile.serial) } } else { none }
    }
    some(:order(target, order)) => {
      if not @is_target(target) { return none }
      answer = @obey(order, now, selected_count)
      if target is :everyone { none } else { Reply { from: @address, answer } }
    }
  }
}

// Returns none if the sensor misses the request by being deaf. A broadcast has to reach every awake
// device, so it's never lost this way, and doesn't count.
fn Sensor.hear(edit self, request: Request?) -> Request? {
  if @deaf_count == 0 or request is none | some(:order(:everyone, _)) { return request }
  @deaf_count -= 1
  none
}

fn Sensor.is_target(self, target: Target) -> Bool {
  match target {
    :unit(address) => @address == address
    :selected => @is_selected
    :everyone => true
  }
}

fn Sensor.obey(edit self, order: Order, now: Int, selected_count: Size) -> Answer {
  match order {
    :identify => :identity(@profile.serial)
    :read => :reading(@sample else return :refused(:no_sample))
    :sample(tag) => {
      sample = Sample { tag, value: measure(@profile.serial, now) }
      @sample = sample
      :reading(sample)
    }
    :set_address(address) => {
      if not @is_selected or selected_count != 1 { return :refused(:not_alone) }
      @address = address
      :assigned(@profile.serial)
    }
    :malformed => :refused(:malformed)
  }
}

// A temperature in hundredths of a degree. Each sensor has its own level, and drifts up by three
// degrees and back every ten minutes.
fn measure(serial: Serial, now: Int) -> u16 {
  drift = 300 - ((now / second).floor_mod(600) - 300).abs()
  u16(1800 + Int(serial) % 700 + drift)
}
