// The string of sensors on its wire, and the commands that change it. The terms that their claims
// use are in bus/terms.stet.
part bus/delivery, bus/lemmas, bus/terms

import ./checksum { max_frame_size }
import ./fault { Script, Scripts, Step, is_one_step_on, next_step, script_of }
import ./frame { Address, Reply, Request, Search, Serial }
import ./sensor { DeafCount, Profile, Sensor, due_reply, has_acted, has_counted, has_obeyed }
import ./timing { Span, Speed, clock_end, max_exchange, max_time, max_wait, millisecond }
import ./wire {
  Burst, Responder, Transmission, Wire, events_of, history_bears_out, noise_in, overlap, parts_of,
  sent_by,
}

// The claims spell out these limits and the clock's end as README.md gives them. If they named the
// constants, a slip in one would change the code and its claim together, and still be proved.
pub const max_sensors = 247  // There's an address for each.
const max_waiting_noise = 16

pub type Rejection = duplicate_serial | bus_full | no_such_sensor | clock_ended | too_much_noise

// How a caller uses the wire. The timeout is how long the gateway listens after each frame.
pub data Settings { speed: Speed = :baud_9600, timeout: Span = 100 * millisecond }

pub type Bus {
  pub readonly sensors: List<Sensor> = [],
  pub readonly scripts: Scripts = Map(),
  pub readonly wire: Wire,
}
  // No two sensors have the same serial number.
  claim have_own_serials(@sensors)

  // Only a sensor that's plugged in can owe a reply.
  claim every each in @wire.pending { each.sender is :noise or is_from_one_of(each, @sensors) }

// Only tests start the clock later than zero, since running it to its end takes billions of
// commands.
pub fn Bus.new(now: Int = 0) -> Bus { Bus { wire: Wire.new(now) } }

fn Bus.index_of(self, serial: Serial) -> Size? {
  @sensors.find_where(sensor => sensor.profile.serial == serial)
}

pub fn Bus.plug(edit self, profile: Profile, address: Address?) fails Rejection {
  claim succeeds == (not (old self).has(profile.serial) and old @sensors.size < 247)
  claim if succeeds { @sensors == old @sensors + [Sensor.new(profile, address)] }
  claim if fails { identical(self, old self) }
  claim identical(@wire, old @wire) and identical(@scripts, old @scripts)

  if @index_of(profile.serial) is not none { fail Rejection.duplicate_serial }
  if @sensors.size >= max_sensors { fail Rejection.bus_full }
  @sensors.push(Sensor.new(profile, address))
}

pub fn Bus.unplug(edit self, serial: Serial) fails Rejection {
  claim succeeds == (old self).has(serial)
  claim if fails { identical(self, old self) }

  // The sensor takes its own reply with it, and every other sensor, reply and noise stays.
  claim if succeeds {
    @sensors == (old @sensors).filter(sensor => sensor.profile.serial != serial)
      and @wire.pending == (old @wire.pending).filter(each => not each.is_from(serial))
      and @wire.now == old @wire.now
      and @wire.history == old @wire.history
  }

  // It takes its own script too, and no other.
  claim if succeeds {
    every each: Serial {
      @scripts.get(each) == if each == serial { none } else { (old @scripts).get(each) }
    }
  }

  index = @index_of(serial) else fail Rejection.no_such_sensor
  _ = @sensors.remove(index)
  _ = @scripts.swap_remove(serial)
  @wire.cancel_reply(serial)
}

pub fn Bus.set_script(edit self, serial: Serial, script: Script) fails Rejection {
  claim succeeds == (old self).has(serial)
  claim if fails { identical(self, old self) }
  claim if succeeds {
    every each: Serial {
      script_of(@scripts, each)
        == if each == serial { script } else { script_of(old @scripts, each) }
    }
  }

  // The clock doesn't move, and a reply that's already owed doesn't change.
  claim identical(@wire, old @wire) and identical(@sensors, old @sensors)

  if @index_of(serial) is none { fail Rejection.no_such_sensor }
  @scripts[serial] = script
}

pub fn Bus.set_deaf_count(edit self, serial: Serial, count: DeafCount) fails Rejection {
  claim succeeds == (old self).has(serial)
  claim if fails { identical(self, old self) }

  // Nothing else about any sensor changes, so none is deselected.
  claim @sensors.size == old @sensors.size and every i, before in old @sensors {
    @sensors[i]
      == if before.profile.serial == serial { before.with_deaf_count(count) } else { before }
  }

  // The clock doesn't move, and scripts and owed replies stay.
  claim identical(@wire, old @wire) and identical(@scripts, old @scripts)

  index = @index_of(serial) else fail Rejection.no_such_sensor
  @sensors[index].set_deaf_count(count)
}

// A command that needs time asks this once, as it begins, and then runs whole.
pub fn Bus.check_clock(self) fails Rejection {
  claim fails == (@wire.now >= 9_000_000_000_000_000_000)

  if @wire.now >= clock_end { fail Rejection.clock_ended }
}

pub fn Bus.add_noise(edit self, span: Span, bytes: [u8], speed: Speed) fails Rejection {
  require not bytes.is_empty()
  proved require bytes.size <= max_frame_size

  claim succeeds
    == (old @wire.now < 9_000_000_000_000_000_000 and noise_in(old @wire.pending).size < 16)
  claim if fails { identical(self, old self) }
  claim if succeeds {
    noise = Transmission(:noise, speed, bytes, old @wire.now + span)
    is_permutation(@wire.pending, old @wire.pending + [noise])
  }

  claim @differs_only_in_pending(old self)

  @check_clock()
  if @wire.waiting_noise().size >= max_waiting_noise { fail Rejection.too_much_noise }
  @wire.schedule_all([Transmission(:noise, speed, bytes, @wire.now + span)])
}

pub fn Bus.cancel_noise(edit self) {
  claim @wire.pending == (old @wire.pending).filter(each => each.sender is not :noise)
  claim @differs_only_in_pending(old self)

  @wire.cancel_noise()
}

// ## Using the wire

// Sends a frame and listens until the timeout. Returns all that was on the wire meanwhile.
pub fn Bus.exchange(edit self, bytes: [u8], settings: Settings) -> List<Burst> {
  require not bytes.is_empty()
  proved require bytes.size <= max_frame_size and @wire.now + max_exchange <= max_time

  spec heard = parts_of(result)
  spec sent = frames_in(heard)[0]
  spec delivery = (old self).delivery_of(sent, settings.timeout)

  // **The frame.** There's just one, as it was given. It goes out at once unless it's a broadcast.
  claim frames_in(heard).size == 1 and sent.carries(bytes, settings.speed)
  claim frame.is_broadcast(bytes) or (heard[0] == sent and sent.start == old @wire.now)

  // **The sensors.** Each that hears it does what it asks, answers once and spends a step. Each
  // other keeps its address and sample. Only a lone selected one ever takes an address.
  claim delivery.all_acted(@sensors) and delivery.all_counted(@sensors)
  claim delivery.all_answered(@sensors, heard + @wire.pending)
  claim delivery.all_spent(@sensors, @scripts) and all_roused(@sensors, sent)
  claim frame.is_broadcast(bytes) or delivery.deaf_did_nothing(self, heard + @wire.pending)
  claim only_lone_choice_moved(old @sensors, @sensors)

  // **Broadcasts.** One goes out intact, draws no reply, and reaches every sensor that's awake.
  claim if frame.is_broadcast(bytes) { delivery.went_out_last(result, @wire.pending) }
  claim delivery.all_obeyed_broadcast(@sensors) and delivery.all_obeyed_bytes(@sensors)

  // **The wire.** The caller hears all that starts within the timeout, and nothing is lost or made
  // up. Just what's undamaged, overlaps nothing and is at the caller's speed is a frame.
  claim sent.end + settings.timeout <= @wire.now <= old @wire.now + max_exchange
  claim delivery.is_all_accounted_for(heard, self)
  claim @wire.history == old @wire.history + events_of(result)
  claim every burst in result { burst.was_heard_at(settings.speed) }
  claim @wire.bears_out(result, settings.speed) by {
    history_bears_out(@wire, old @wire.history, result, settings.speed)
  }

  // Nothing acknowledges a broadcast, so a caller couldn't tell who had missed one. The gateway
  // holds it until no reply or noise can run into it, and no sensor is busy.
  earlier = if frame.is_broadcast(bytes) { @wire.drain(settings.speed) } else { [] }
  burst = @transmit(bytes, settings)

  // The timeout counts from the end of the frame itself, even if a clash went on for longer.
  later = @wire.listen_until(burst.parts[0].end + settings.timeout, settings.speed)
  proof waiting_adds_nothing(old self, earlier, burst, later, @wire.pending)
  earlier + [burst] + later
}

// Selects one sensor by its whole serial number, and tells it to take the address.
pub fn Bus.assign(edit self, serial: Serial, address: Address?, settings: Settings) -> List<Burst> {
  proved require @wire.now < clock_end

  spec frames = frames_in(parts_of(result))
  spec step = next_step(old @scripts, serial)
  claim frames.size == 2

  // The sensor takes the address just when it hears both frames. Otherwise it keeps its own, as
  // every other sensor does, whatever was selected before and whatever is lost.
  claim every i, before in old @sensors {
    takes_it = before.profile.serial == serial
      and hears_both(before, step, old @wire.pending, frames[0], frames[1])
    @sensors[i].address == if takes_it { address } else { before.address }
  }

  // A deaf sensor keeps its own, even if it was selected and its count runs out at the search.
  claim every i, before in old @sensors {
    if before.deaf_count > 0 { @sensors[i].address == before.address }
  }

  // On a quiet wire, a sensor that isn't deaf, stays awake and replies in time does take the
  // address, even if its replies are dropped, cut, flipped or run into.
  claim every i, before in old @sensors {
    if before.profile.serial == serial
        and is_prompt(before, step, settings)
        and is_quiet_for(old @wire.pending, frames) {
      @sensors[i].address == address
    }
  }

  // Nothing that was pending is lost, and collisions are heard as in an exchange.
  claim every each in old @wire.pending { parts_of(result).has(each) or @wire.pending.has(each) }
  claim @wire.history == old @wire.history + events_of(result)
  claim @wire.bears_out(result, settings.speed) by {
    history_bears_out(@wire, old @wire.history, result, settings.speed)
  }

  search = Search { scope: :any_sensor, bits: 32, prefix: serial }
  selecting = @exchange(search.encode(), settings)
  spec midway = self
  ordering = @exchange(frame.set_address_request(address), settings)
  proof order_follows_search(old self, midway, self, selecting, ordering, search, address, settings)
  selecting + ordering
}

pub fn Bus.listen(edit self, span: Span, speed: Speed) -> List<Burst> {
  proved require @wire.now < clock_end

  // Each owed reply or waiting noise is either heard, once, or still to come after that long.
  claim parts_of(result) + @wire.pending == old @wire.pending
  claim every each in @wire.pending { old @wire.now + span <= each.start }
  claim @wire.history == old @wire.history + events_of(result)
  claim identical(@sensors, old @sensors) and identical(@scripts, old @scripts)
  claim @wire.bears_out(result, speed) by {
    history_bears_out(@wire, old @wire.history, result, speed)
  }

  @wire.listen_until(@wire.now + span, speed)
}
