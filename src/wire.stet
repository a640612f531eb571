// The shared wire: its clock, the replies and noise that are still to come, and what the gateway
// hears of them. Nothing else can move the clock or make a Burst.
import ./checksum { max_frame_size }
import ./fault { Step }
import ./frame { Serial }
import ./signal { Signal }
import ./timing { Speed, Time, bits_per_byte, max_airtime, max_time, max_wait }

// A reply is late if it starts after the gateway has stopped waiting for it.
pub data Responder {
  serial: Serial,
  delay: Int,  // It includes what the step added, so it can be more than a Span.
  is_late: Bool,
  step: Step = :ok,
}

pub type Sender = gateway | sensor(Responder) | noise

// It's on the wire from `start` until just before `end`.
pub data Transmission { sender: Sender, speed: Speed, bytes: List<u8>, start: Time, end: Time }
  where start < end and bytes.size <= max_frame_size and start + max_airtime <= max_time

// Each byte takes 10 bits.
pub spec fn Transmission.carries(self, bytes: [u8], speed: Speed) -> Bool {
  @bytes == bytes
    and @speed == speed
    and @end - @start == (bytes.size * 10_000_000).ceil_div(speed.baud)
}

pub fn Transmission.new(sender: Sender, speed: Speed, bytes: [u8], start: Int) -> Transmission {
  require not bytes.is_empty()
  proved require bytes.size <= max_frame_size and start + max_airtime <= max_time

  claim result.sender == sender and result.start == start and result.carries(bytes, speed)

  end = start + speed.time_for_bits(bytes.size * bits_per_byte)
  Transmission { sender, speed, bytes: copy bytes, start, end }
}

pub fn Transmission.is_from(self, serial: Serial) -> Bool {
  @sender is :sensor(responder) and responder.serial == serial
}

pub fn Transmission.is_noise(self) -> Bool { @sender is :noise }

// Claims use this, and not `is_damaged`, so that a slip in the code can't change what they say.
spec fn Transmission.is_cut_flipped_or_noise(self) -> Bool {
  @sender is :noise or (@sender is :sensor(responder) and responder.step is :cut(_) | :flip(_))
}

// It's never heard as a frame, even if its bytes happen to pass the check.
fn Transmission.is_damaged(self) -> Bool {
  match @sender {
    :gateway => false
    :sensor(responder) => responder.step is :cut(_) | :flip(_)
    :noise => true
  }
}

pub spec fn sent_by(traffic: [Transmission], serial: Serial) -> [Transmission] {
  traffic.filter(each => each.is_from(serial))
}

pub spec fn noise_in(traffic: [Transmission]) -> [Transmission] {
  traffic.filter(each => each.sender is :noise)
}

pub spec fn overlap(a: Transmission, b: Transmission) -> Bool {
  a.start < b.end and b.start < a.end
}

pub type Fate = intact | damaged | collided | wrong_speed

// One transmission, or several that are chained together by overlaps.
pub type Burst {
  pub readonly parts: List<Transmission>,
  pub readonly start: Int,
  pub readonly end: Int,
  pub readonly fate: Fate,
  pub readonly heard: List<u8>,  // what the gateway's receiver made of it
}
  claim not @parts.is_empty()

  // Garbage never passes for a frame, in whole or in part.
  claim if @fate is not :intact { checksum.holds_no_frame(@heard) }
  claim if @fate is :intact { @parts.size == 1 and @heard == @parts[0].bytes }
  claim if @fate is :damaged {
    @parts.size == 1 and is_only_spoiled(@heard, @parts[0].bytes)
  }

spec fn is_only_spoiled(heard: [u8], sent: [u8]) -> Bool {
  heard.size == sent.size and (heard == sent or not checksum.holds_no_frame(sent))
}

pub spec fn Burst.begins_with_frame(self, bytes: [u8], speed: Speed) -> Bool {
  @parts.first() is some(sent)
    and sent.sender is :gateway
    and sent.start == @start
    and sent.carries(bytes, speed)
}

// Where nothing collided, the listener's speed decided the fate, and after that any damage.
pub spec fn Burst.was_heard_at(self, speed: Speed) -> Bool {
  @fate is :collided or every part in @parts {
    (@fate is :wrong_speed) == (part.speed != speed)
      and (@fate is :damaged) == (part.speed == speed and part.is_cut_flipped_or_noise())
  }
}

pub spec fn parts_of(bursts: [Burst]) -> [Transmission] { bursts.flat_map(burst => burst.parts) }

// A transmission that has been on the wire, and what became of it.
pub spec data Event { transmission: Transmission, fate: Fate }

pub spec fn Burst.events(self) -> [Event] {
  @parts.map(transmission => Event { transmission, fate: @fate })
}

pub spec fn events_of(bursts: [Burst]) -> [Event] { bursts.flat_map(burst => burst.events()) }

// If the transmission is one of the events, it counts itself.
spec fn count_overlaps(events: [Event], transmission: Transmission) -> Int {
  events.count(event => overlap(event.transmission, transmission))
}

pub type Wire {
  // It's an Int and not a Time, so that what's proved holds whatever the clock reads, and tests can
  // start it past `max_time`. A command checks the clock before it adds anything to it.
  pub readonly now: Int = 0,
  pub readonly pending: List<Transmission> = [],  // the owed replies and the waiting noise
  pub readonly history: ProofOnly<List<Event>> = proof_only([]),  // Only proofs have it.
}
  // The clock only stops between bursts, so nothing that's still to come can overlap what has
  // been heard.
  claim every each in @pending { @now <= each.start }
  claim every event in @history { event.transmission.end <= @now }
  claim every i in 0..@pending.size {
    every j in 0..i { @pending[j].start <= @pending[i].start }
  }

  claim every each in @pending { each.end <= @now + max_wait }

  // **History.** It's in order, and just the transmissions that overlap another have collided.
  claim every i in 0..@history.size {
    every j in 0..i {
      @history[j].transmission.start <= @history[i].transmission.start
    }
  }

  claim every event in @history {
    (event.fate is :collided) == (count_overlaps(@history, event.transmission) != 1)
  }

pub fn Wire.new(now: Int = 0) -> Wire { Wire { now } }

// This transmission of the history overlaps no other, whether past or still to come.
pub spec fn Wire.is_alone(self, transmission: Transmission) -> Bool {
  count_overlaps(@history, transmission) == 1
    and every each in @pending { not overlap(each, transmission) }
}

// A transmission that's alone and at the listener's speed is heard as it was sent, unless it's cut,
// flipped or noise, when it's spoiled first. No frame is heard in those, or in any other.
pub spec fn Wire.bears_out(self, bursts: [Burst], speed: Speed) -> Bool {
  every burst in bursts {
    every part in burst.parts {
      if @is_alone(part) and part.speed == speed {
        if part.is_cut_flipped_or_noise() {
          burst.fate is :damaged
            and checksum.holds_no_frame(burst.heard)
            and is_only_spoiled(burst.heard, part.bytes)
        } else {
          burst.fate is :intact and burst.heard == part.bytes
        }
      } else {
        burst.fate is :collided | :wrong_speed and checksum.holds_no_frame(burst.heard)
      }
    }
  }
}

pub proof fn history_bears_out(wire: Wire, earlier: [Event], bursts: [Burst], speed: Speed) {
  require wire.history == earlier + events_of(bursts)
  require every burst in bursts { burst.was_heard_at(speed) }

  claim wire.bears_out(bursts, speed)
}

pub fn Wire.schedule_all(edit self, added: [Transmission]) {
  proved require every each in added { @now <= each.start and each.end <= @now + max_wait }

  claim is_permutation(@pending, old @pending + added)
  claim every serial: Serial {
    if sent_by(added, serial).is_empty() {
      sent_by(@pending, serial) == sent_by(old @pending, serial)
    }
  }

  claim if noise_in(added).is_empty() { noise_in(@pending) == noise_in(old @pending) }
  claim @history == old @history and @now == old @now

  for each in added { @schedule(each) }
}

// It goes after any that start at the same time.
fn Wire.schedule(edit self, take added: Transmission) {
  require @now <= added.start
  proved require added.end <= @now + max_wait

  claim is_permutation(@pending, old @pending + [old added])
  claim every serial: Serial {
    if not (old added).is_from(serial) {
      sent_by(@pending, serial) == sent_by(old @pending, serial)
    }
  }

  claim if (old added).sender is not :noise { noise_in(@pending) == noise_in(old @pending) }

  at = @pending.find_where(each => added.start < each.start) else @pending.size
  @pending.insert(at, added)
}

pub fn Wire.is_owed_reply_by(self, serial: Serial) -> Bool {
  @pending.any(each => each.is_from(serial))
}

pub fn Wire.cancel_reply(edit self, serial: Serial) {
  @pending.retain(each => not each.is_from(serial))
}

pub fn Wire.waiting_noise(self) -> List<Transmission> { @pending.filter(each => each.is_noise()) }

pub fn Wire.cancel_noise(edit self) { @pending.retain(each => not each.is_noise()) }

// Sends the gateway's frame now, and returns the burst that it's part of.
pub fn Wire.send(edit self, speed: Speed, bytes: [u8]) -> Burst {
  require not bytes.is_empty()
  proved require bytes.size <= max_frame_size and @now + max_airtime <= max_time

  claim @now <= old @now + max_wait and every part in result.parts { part.end <= @now }
  claim result.start == old @now and result.end == @now and result.was_heard_at(speed)
  claim result.begins_with_frame(bytes, speed)
  claim result.parts + @pending == [result.parts[0]] + old @pending
  claim every serial: Serial {
    sent_by(result.parts + @pending, serial) == sent_by(old @pending, serial)
  }

  claim noise_in(result.parts + @pending) == noise_in(old @pending)
  claim (result.fate is :intact) == every each in old @pending { result.parts[0].end <= each.start }
  claim if result.fate is :intact { @pending == old @pending }
  claim @history == old @history + result.events()

  @pending.insert(0, Transmission(:gateway, speed, bytes, @now))
  @next_burst(speed)
}

// Returns the bursts that start before the deadline. The last is heard to its end, even if that's
// after the deadline.
pub fn Wire.listen_until(edit self, deadline: Int, speed: Speed) -> List<Burst> {
  // Every transmission is either heard, once, or still to come after the deadline.
  claim parts_of(result) + @pending == old @pending
  claim @history == old @history + events_of(result)
  claim every burst in result { burst.was_heard_at(speed) }
  claim deadline <= @now and old @now <= @now
  claim @now <= max(deadline, old @now + max_wait)
  claim every part in parts_of(result) { part.end <= @now }

  var bursts = List<Burst>()
  while @pending.first() is some(next) and next.start < deadline { bursts.push(@next_burst(speed)) }

  @now = max(@now, deadline)
  bursts
}

// Listens until every owed reply and all waiting noise has ended.
pub fn Wire.drain(edit self, speed: Speed) -> List<Burst> {
  claim @pending.is_empty() and parts_of(result) == old @pending
  claim every each in old @pending { each.end <= @now }
  claim @now <= old @now + max_wait
  claim @history == old @history + events_of(result)
  claim every burst in result { burst.was_heard_at(speed) }

  last = @pending.last() else return []
  @listen_until(last.start + 1, speed)
}

// Moves the clock to the end of the next burst, which the gateway listens to at this speed.
fn Wire.next_burst(edit self, speed: Speed) -> Burst {
  require not @pending.is_empty()

  spec first = old @pending[0]
  spec is_alone = every i in 1..old @pending.size { not overlap(first, old @pending[i]) }

  // **Collisions.** A valid frame is a transmission that overlaps no other.
  claim if checksum.is_valid(result.heard) { is_alone and result.parts == [first] }

  // **Clean replies.** An undamaged one that overlaps no other is heard as sent, at its own speed.
  claim (result.fate is :intact)
    == (is_alone and first.speed == speed and not first.is_cut_flipped_or_noise())
  claim result.was_heard_at(speed)

  // Nothing is lost or heard twice, and the clock is left after all that was heard.
  claim result.parts + @pending == old @pending
  claim @history == old @history + result.events()
  claim every part in result.parts { old @now <= part.start and part.end <= @now }
  claim result.start == first.start and result.end == @now and old @now < @now
  claim any part in result.parts { part.end == @now }

  var count = 1, end = @pending[0].end
  while count < @pending.size and @pending[count].start < end {
    // The burst lasts until its latest end, which needn't be that of its last part.
    invariant every i in 0..count { @pending[i].end <= end }
    invariant if count == 1 { end == first.end } else { overlap(first, @pending[1]) }
    invariant any i in 0..count { @pending[i].end == end }
    invariant every i in 1..count {
      any j in 0..i { overlap(@pending[j], @pending[i]) }
    }

    end = max(end, @pending[count].end)
    count += 1
  }

  parts = copy @pending[..count]
  @pending.remove_range(0, count)
  @now = end

  burst = receive(parts, end, speed)
  proof chain_overlaps(burst.events())
  proof counts_overlaps(@history, burst.events(), old @now)
  @history = proof_only(@history + burst.events())
  burst
}

fn receive(take parts: List<Transmission>, end: Int, speed: Speed) -> Burst {
  proved require not parts.is_empty()

  claim result.parts == old parts and result.was_heard_at(speed)
  claim (result.fate is :collided) == ((old parts).size != 1)

  start = parts[0].start
  if parts.size == 1 and parts[0].speed == speed {
    if parts[0].is_damaged() {
      return Burst { start, end, fate: :damaged, heard: checksum.spoil(parts[0].bytes), parts }
    }

    return Burst { start, end, fate: :intact, heard: parts[0].bytes, parts }
  }

  fate: Fate = if parts.size == 1 { :wrong_speed } else { :collided }
  Burst { start, end, fate, heard: checksum.spoil(mix(parts, speed)), parts }
}

// In a chain of several events, each overlaps another.
proof fn chain_overlaps(events: [Event]) {
  require every i in 1..events.size {
    any j in 0..i { overlap(events[j].transmission, events[i].transmission) }
  }

  claim every event in events {
    (count_overlaps(events, event.transmission) == 1) == (events.size == 1)
  }
}

// Events on either side of a moment don't overlap each other.
proof fn counts_overlaps(before: [Event], after: [Event], moment: Int) {
  require every event in before { event.transmission.end <= moment }
  require every event in after { moment <= event.transmission.start }

  claim every event in before {
    count_overlaps(before + after, event.transmission) == count_overlaps(before, event.transmission)
  }

  claim every event in after {
    count_overlaps(before + after, event.transmission) == count_overlaps(after, event.transmission)
  }
}

fn mix(parts: [Transmission], listener: Speed) -> List<u8> {
  var signal = Signal.new()
  for part in parts { signal.add(part.start, part.speed, part.bytes) }
  signal.decode(listener)
}
