// The string of sensors on its wire. It decides who hears each frame, and when they reply.
part bus/delivery, bus/lemmas, bus/terms

import ./checksum { max_frame_size }
import ./fault { Script, Scripts, Step, is_one_step_on, next_step, script_of }
import ./frame { Address, Reply, Request, Search, Serial }
import ./sensor { DeafCount, Profile, Sensor, due_reply, has_acted, has_counted, has_obeyed }
import ./timing { Span, Speed, clock_end, max_exchange, max_time, max_wait, millisecond }
import ./wire {
  Burst, Responder, Transmission, Wire, events_of, history_bears_out, noise_in, overlap, parts_of,
  sent_by,
}

// The claims spell out these limits and the clock's end as README.md gives them. If they named the
// constants, a slip in one would change the code and its claim together, and still be proved.
pub const max_sensors = 247  // There's an address for each.
const max_waiting_noise = 16

pub type Rejection = duplicate_serial | bus_full | no_such_sensor | clock_ended | too_much_noise

// How a caller uses the wire. The timeout is how long the gateway listens after each frame.
pub data Settings { speed: Speed = :baud_9600, timeout: Span = 100 * millisecond }

pub type Bus {
  pub readonly sensors: List<Sensor> = [],
  pub readonly scripts: Scripts = Map(),
  pub readonly wire: Wire,
}
  // No two sensors have the same serial number.
  claim have_own_serials(@sensors)

  // Only a sensor that's plugged in can owe a reply.
  claim every each in @wire.pending { each.sender is :noise or is_from_one_of(each, @sensors) }

// Only tests start the clock later than zero, since running it to its end takes billions of
// commands.
pub fn Bus.new(now: Int = 0) -> Bus { Bus { wire: Wire.new(now) } }

fn Bus.index_of(self, serial: Serial) -> Size? {
  @sensors.find_where(sensor => sensor.profile.serial == serial)
}

pub fn Bus.plug(edit self, profile: Profile, address: Address?) fails Rejection {
  claim succeeds == (not (old self).has(profile.serial) and old @sensors.size < 247)
  claim if succeeds { @sensors == old @sensors + [Sensor.new(profile, address)] }
  claim if fails { identical(self, old self) }
  claim identical(@wire, old @wire) and identical(@scripts, old @scripts)

  if @index_of(profile.serial) is not none { fail Rejection.duplicate_serial }
  if @sensors.size >= max_sensors { fail Rejection.bus_full }
  @sensors.push(Sensor.new(profile, address))
}

pub fn Bus.unplug(edit self, serial: Serial) fails Rejection {
  claim succeeds == (old self).has(serial)
  claim if fails { identical(self, old self) }

  // The sensor takes its own reply with it, and every other sensor and reply stays as it was.
  claim if succeeds {
    @sensors == (old @sensors).filter(sensor => sensor.profile.serial != serial)
      and @wire.pending == (old @wire.pending).filter(each => not each.is_from(serial))
      and @wire.now == old @wire.now
      and @wire.history == old @wire.history
  }

  // It takes its own script too, and no other.
  claim if succeeds {
    every each: Serial {
      @scripts.get(each) == if each == serial { none } else { (old @scripts).get(each) }
    }
  }

  index = @index_of(serial) else fail Rejection.no_such_sensor
  _ = @sensors.remove(index)
  _ = @scripts.swap_remove(serial)
  @wire.cancel_reply(serial)
}

pub fn Bus.set_script(edit self, serial: Serial, script: Script) fails Rejection {
  claim succeeds == (old self).has(serial)
  claim if fails { identical(self, old self) }
  claim if succeeds {
    every each: Serial {
      script_of(@scripts, each)
        == if each == serial { script } else { script_of(old @scripts, each) }
    }
  }

  // The clock doesn't move, and a reply that's already owed doesn't change.
  claim identical(@wire, old @wire) and identical(@sensors, old @sensors)

  if @index_of(serial) is none { fail Rejection.no_such_sensor }
  @scripts[serial] = script
}

pub fn Bus.set_deaf_count(edit self, serial: Serial, count: DeafCount) fails Rejection {
  claim succeeds == (old self).has(serial)
  claim if fails { identical(self, old self) }

  // Nothing else about any sensor changes, so none is deselected.
  claim @sensors.size == old @sensors.size and every i, before in old @sensors {
    @sensors[i]
      == if before.profile.serial == serial { before.with_deaf_count(count) } else { before }
  }

  // The clock doesn't move, and scripts and owed replies stay.
  claim identical(@wire, old @wire) and identical(@scripts, old @scripts)

  index = @index_of(serial) else fail Rejection.no_such_sensor
  @sensors[index].set_deaf_count(count)
}

// A command that needs time asks this once, as it begins, and then runs whole.
pub fn Bus.check_clock(self) fails Rejection {
  claim fails == (@wire.now >= 9_000_000_000_000_000_000)

  if @wire.now >= clock_end { fail Rejection.clock_ended }
}

pub fn Bus.add_noise(edit self, span: Span, bytes: [u8], speed: Speed) fails Rejection {
  require not bytes.is_empty()
  proved require bytes.size <= max_frame_size

  claim succeeds
    == (old @wire.now < 9_000_000_000_000_000_000 and noise_in(old @wire.pending).size < 16)
  claim if fails { identical(self, old self) }
  claim if succeeds {
    noise = Transmission(:noise, speed, bytes, old @wire.now + span)
    is_permutation(@wire.pending, old @wire.pending + [noise])
  }

  claim @differs_only_in_pending(old self)

  @check_clock()
  if @wire.waiting_noise().size >= max_waiting_noise { fail Rejection.too_much_noise }
  @wire.schedule_all([Transmission(:noise, speed, bytes, @wire.now + span)])
}

pub fn Bus.cancel_noise(edit self) {
  claim @wire.pending == (old @wire.pending).filter(each => each.sender is not :noise)
  claim @differs_only_in_pending(old self)

  @wire.cancel_noise()
}

// ## Using the wire

// Sends a frame and listens until the timeout. Returns all that was on the wire meanwhile.
pub fn Bus.exchange(edit self, bytes: [u8], settings: Settings) -> List<Burst> {
  require not bytes.is_empty()
  proved require bytes.size <= max_frame_size and @wire.now + max_exchange <= max_time

  // The clock stays where no time can overflow.
  claim @wire.now <= old @wire.now + max_exchange

  // The caller is told of all that was on the wire, which includes the frame as it was given.
  claim @wire.history == old @wire.history + events_of(result)

  // There's just one frame. It goes out at once unless it's held, and all that's heard has ended.
  spec sent = frames_in(parts_of(result))[0]
  spec delivery = (old self).delivery_of(sent, settings.timeout)
  claim frames_in(parts_of(result)).size == 1 and sent.carries(bytes, settings.speed)
  claim frame.is_broadcast(bytes) or (parts_of(result)[0] == sent and sent.start == old @wire.now)
  claim every part in parts_of(result) { part.end <= @wire.now }

  // Every sensor counts its idle time from the frame's end, whether it heard the frame or not.
  claim all_roused(@sensors, sent)

  // **Requests.** Each sensor that hears the frame does what it asks of that sensor. One that
  // doesn't keeps its address and its sample, and isn't selected.
  claim delivery.all_acted(@sensors)

  // **Replies.** Each sensor that hears a request for it answers once, as its next step has it, and
  // no other does. That reply, and each that was owed before, has either been heard once or is
  // still to come.
  claim delivery.all_answered(@sensors, parts_of(result) + @wire.pending)

  // **Steps.** They're spent in order, one for each reply that's due.
  claim delivery.all_spent(@sensors, @scripts)

  // **Deafness.** A count goes down for just the frames that it makes its sensor miss.
  claim delivery.all_counted(@sensors)

  // Whatever is sent, short of a broadcast, a sensor with a count left does nothing about it.
  claim every i, before in old @sensors {
    serial = before.profile.serial
    if before.deaf_count > 0 and not frame.is_broadcast(bytes) {
      @sensors[i].address == before.address
        and @sensors[i].sample == before.sample
        and not @sensors[i].is_selected
        and sent_by(parts_of(result) + @wire.pending, serial) == sent_by(old @wire.pending, serial)
        and script_of(@scripts, serial) == script_of(old @scripts, serial)
    }
  }

  // **Noise.** What was waiting has been heard once or is still to come, and there's no other.
  claim noise_in(parts_of(result) + @wire.pending) == noise_in(old @wire.pending)

  // Nothing else is on the wire, and all that starts within the timeout has been heard.
  claim every part in parts_of(result) {
    part == sent or part.sender is :noise or is_from_one_of(part, @sensors)
  }

  claim every each in @wire.pending { sent.end + settings.timeout <= each.start }
  claim every each in old @wire.pending { parts_of(result).has(each) or @wire.pending.has(each) }

  // **Collisions.** Just what's undamaged, overlaps nothing and is at the caller's speed is a
  // frame.
  claim every burst in result { burst.was_heard_at(settings.speed) }
  claim @wire.bears_out(result, settings.speed) by {
    history_bears_out(@wire, old @wire.history, result, settings.speed)
  }

  // **Addresses.** Whatever is sent, a sensor only takes an address while it alone is selected.
  claim only_lone_choice_moved(old @sensors, @sensors)

  claim if frame.parse_request(bytes) is some(:search(search)) {
    only_narrowed(old @sensors, @sensors, search)
  }

  // **Broadcasts.** One always goes out intact. It draws no reply, either now or later: all that's
  // heard besides it was owed or waiting before.
  claim if frame.is_broadcast(bytes) {
    result.last() is some(last)
      and last.fate is :intact
      and last.heard == bytes
      and last.start == sent.start
      and parts_of(result[..result.size - 1]) == old @wire.pending
      and @wire.pending.is_empty()
  }

  // Every sensor that's awake at that speed obeys it, deaf or not, whatever it says and whatever
  // was owed.
  claim if frame.parse_request(bytes) is some(:order(:everyone, order)) {
    every i, sensor in old @sensors {
      if sensor.can_hear(settings.speed, sent.start) {
        has_obeyed(sensor, @sensors[i], order, is_lone_choice(old @sensors, sensor))
      }
    }
  }

  // The next two start from the bytes, so they don't rely on the parser. The lone choice takes the
  // address that a broadcast gives, or drops its own for a zero.
  claim if checksum.body_of(bytes) is some([0xff, 0x04, number]) and number <= 247 {
    every i, sensor in old @sensors {
      if sensor.can_hear(settings.speed, sent.start) and is_lone_choice(old @sensors, sensor) {
        @sensors[i].address == Address.of(number)
      }
    }
  }

  // Every sensor that's awake at that speed takes the sample that a broadcast asks for.
  claim if checksum.body_of(bytes) is some([0xff, 0x03, tag]) {
    all_sampled(old @sensors, @sensors, tag, settings.speed, sent.start)
  }

  // Nothing acknowledges a broadcast, so a caller couldn't tell who had missed one. The gateway
  // holds it until no reply or noise can run into it, and no sensor is busy.
  earlier = if frame.is_broadcast(bytes) { @wire.drain(settings.speed) } else { [] }
  spec pending = @wire.pending
  burst = @transmit(bytes, settings)
  spec own_frame = burst.parts[0]
  spec traffic = parts_of(earlier) + burst.parts + @wire.pending
  prove frames_in(traffic) == [own_frame] by {
    prove frames_in(parts_of(earlier)).is_empty() and frames_in(@wire.pending).is_empty()
  }

  // The timeout counts from the end of the frame itself, even if a clash went on for longer.
  deadline = burst.parts[0].end + settings.timeout
  bursts = earlier + [burst] + @wire.listen_until(deadline, settings.speed)

  // Draining and listening only move transmissions from those to come to those heard. One that was
  // drained had ended before the frame, so it kept no sensor from hearing.
  prove parts_of(bursts) + @wire.pending == traffic
  prove if frame.is_broadcast(bytes) {
    every serial: Serial {
      sent_by(traffic, serial) == sent_by(old @wire.pending, serial)
    }
  } by {
    prove traffic == old @wire.pending + [own_frame]
  }

  prove frames_in(parts_of(bursts)) == [own_frame] by { prove frames_in(@wire.pending).is_empty() }
  prove every sensor in old @sensors {
    request_reaching(sensor, old @wire.pending, own_frame)
      == request_reaching(sensor, pending, own_frame)
  }

  bursts
}

// Selects one sensor by its whole serial number, and tells it to take the address.
pub fn Bus.assign(edit self, serial: Serial, address: Address?, settings: Settings) -> List<Burst> {
  proved require @wire.now < clock_end

  claim @wire.history == old @wire.history + events_of(result)

  claim @wire.bears_out(result, settings.speed) by {
    history_bears_out(@wire, old @wire.history, result, settings.speed)
  }

  claim every each in old @wire.pending { parts_of(result).has(each) or @wire.pending.has(each) }

  // The sensor takes the address just when it hears both frames, and otherwise keeps its own.
  claim frames_in(parts_of(result)) is [one, two] and every i, before in old @sensors {
    step = next_step(old @scripts, serial)
    has_heard = hears_both(before, step, old @wire.pending, one, two)
    if before.profile.serial == serial {
      @sensors[i].address == if has_heard { address } else { before.address }
    }
  }

  // No other sensor's address changes, whatever was selected before and whatever is lost.
  claim every i, before in old @sensors {
    if before.profile.serial != serial { @sensors[i].address == before.address }
  }

  // Nor does a deaf sensor's, even if it was selected and its count runs out at the search.
  claim every i, before in old @sensors {
    if before.deaf_count > 0 { @sensors[i].address == before.address }
  }

  // On a quiet wire, a sensor that isn't deaf, stays awake and replies in time does take the
  // address, even if its replies are dropped, cut, flipped or run into.
  claim every i, before in old @sensors {
    if before.profile.serial == serial
        and before.deaf_count == 0
        and is_quiet_for(old @wire.pending, result)
        and is_prompt(before.profile, old @scripts, settings) {
      @sensors[i].address == address
    }
  }

  search = Search { scope: :any_sensor, bits: 32, prefix: serial }
  proof frame.whole_prefix_is_exact(search)
  selecting = @exchange(search.encode(), settings)
  proof frame_is_clear(old @wire.pending, selecting)

  // The search selects just that sensor, whose reply is over by the second frame.
  prove every i, before in old @sensors {
    if before.profile.serial == serial
        and before.deaf_count == 0
        and is_quiet_for(old @wire.pending, selecting)
        and is_prompt(before.profile, old @scripts, settings) {
      is_lone_choice(@sensors, @sensors[i])
        and every each in @wire.pending { (old @wire.pending).has(each) }
    }
  } by {
    prove every j, sensor in @sensors { sensor.is_selected == (j == i) }
    prove every each in @wire.pending {
      each.sender is :noise or sent_by(parts_of(selecting) + @wire.pending, serial).has(each)
    }

    prove every each in @wire.pending { each.sender is :noise }
    prove every each in @wire.pending { noise_in(parts_of(selecting) + @wire.pending).has(each) }
  }

  spec midway = self
  order = frame.set_address_request(address)
  ordering = @exchange(order, settings)
  spec first = frames_in(parts_of(selecting))[0]
  spec second = frames_in(parts_of(ordering))[0]
  prove frames_in(parts_of(selecting + ordering)) == [first, second]
  prove every i, before in old @sensors {
    step = next_step(old @scripts, serial)
    has_heard = hears_both(before, step, old @wire.pending, first, second)
    if before.profile.serial == serial {
      @sensors[i].address == if has_heard { address } else { before.address }
    }
  } by {
    ready_for_order(old self, midway, parts_of(selecting), first, second, settings.timeout, i)
  }

  proof frame_is_clear(old @wire.pending, ordering)
  proof quiet_for_both(old @wire.pending, selecting, ordering)
  selecting + ordering
}

pub fn Bus.listen(edit self, span: Span, speed: Speed) -> List<Burst> {
  proved require @wire.now < clock_end

  // Each owed reply or waiting noise is either heard, once, or still to come after that long.
  claim parts_of(result) + @wire.pending == old @wire.pending
  claim every each in @wire.pending { old @wire.now + span <= each.start }
  claim @wire.history == old @wire.history + events_of(result)
  claim identical(@sensors, old @sensors) and identical(@scripts, old @scripts)
  claim @wire.bears_out(result, speed) by {
    history_bears_out(@wire, old @wire.history, result, speed)
  }

  @wire.listen_until(@wire.now + span, speed)
}
