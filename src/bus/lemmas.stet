// The reasons why the bus's claims hold. Only the prover needs them.
part of bus

// ## For deliver

// The burst begins with the gateway's frame, and is intact just if nothing ran into that.
spec fn is_just_sent(burst: Burst, wire: Wire, speed: Speed) -> Bool {
  sent = burst.parts[0]
  pending = burst.parts[1..] + wire.pending
  sent.speed == speed
    and sent.start == burst.start
    and (every each in pending { sent.start <= each.start })
    and (burst.fate is :intact) == every each in pending { sent.end <= each.start }
}

// The code tells whom a frame reaches from the wire as the burst has left it. That agrees with the
// claims, which go by what was pending before.
proof fn who_is_reached(burst: Burst, wire: Wire, speed: Speed) {
  require is_just_sent(burst, wire, speed)

  spec pending = burst.parts[1..] + wire.pending
  claim every sensor: Sensor {
    serial = sensor.profile.serial
    request = request_reaching(sensor, pending, burst.parts[0])
    is_reached = sensor.can_hear(speed, burst.start) and not wire.is_owed_reply_by(serial)
    request == (if is_reached { frame.parse_request(burst.heard) } else { none })
      and (request is none or sent_by(pending, serial).is_empty())
  }
}

// The sensors before `at` have answered and spent their steps. Serial numbers differ, so none has
// touched the reply or the script of one that's still to come.
spec fn Delivery.has_replied_up_to(
  self,
  at: Int,
  after: [Sensor],
  scripts: Scripts,
  replies: [Transmission],
) -> Bool {
  after.size == @sensors.size and every i, sensor in @sensors {
    serial = sensor.profile.serial
    if i < at {
      @has_answered(sensor, after[i], sent_by(@pending, serial) + sent_by(replies, serial))
        and @has_spent(sensor, after[i], script_of(scripts, serial))
    } else {
      sent_by(replies, serial).is_empty() and scripts.get(serial) == @scripts.get(serial)
    }
  }
}

// ## For Bus.transmit

proof fn only_first_is_frame(
  parts: [Transmission],
  pending: [Transmission],
  before: [Transmission],
) {
  require parts.first() is some(first) and first.sender is :gateway
  require parts + pending == [parts[0]] + before
  require every each in before { each.sender is not :gateway }

  claim frames_in(parts) == [parts[0]]

  prove parts == [parts[0]] + before[..parts.size - 1]
}

// Of what was pending `before`, some has been heard and the rest is still `pending`. Then new
// replies are scheduled. Each sensor's traffic is what it was, or else its one new reply.
proof fn replies_are_added(
  before: [Transmission],
  heard: [Transmission],
  pending: [Transmission],
  replies: [Transmission],
  after: [Transmission],
) {
  require is_permutation(after, pending + replies)
  require every serial: Serial { sent_by(heard + pending, serial) == sent_by(before, serial) }
  require every serial: Serial {
    if sent_by(replies, serial).is_empty() { sent_by(after, serial) == sent_by(pending, serial) }
  }

  claim every serial: Serial {
    own = sent_by(before + replies, serial)
    if own.size == 1 or own == sent_by(before, serial) { sent_by(heard + after, serial) == own }
  }

  claim every each in pending { after.has(each) }

  prove every serial: Serial {
    is_permutation(sent_by(after, serial), sent_by(pending, serial) + sent_by(replies, serial))
  }
}

// Scheduling replies leaves nothing pending from a sensor that isn't plugged in.
proof fn senders_stay_known(
  before: [Sensor],
  after: [Sensor],
  pending: [Transmission],
  replies: [Transmission],
  scheduled: [Transmission],
) {
  require after.size == before.size
  require every i, sensor in after { sensor.profile == before[i].profile }
  require every each in pending { each.sender is :noise or is_from_one_of(each, before) }
  require every reply in replies { is_from_one_of(reply, before) }
  require is_permutation(scheduled, pending + replies)

  claim every each in scheduled { each.sender is :noise or is_from_one_of(each, after) }
}

// ## For Bus.exchange

// Holding a broadcast and listening only move transmissions from those to come to those heard. One
// that was waited for had ended before the frame, so it kept no sensor from hearing.
proof fn waiting_adds_nothing(
  before: Bus,
  earlier: [Burst],
  burst: Burst,
  later: [Burst],
  pending: [Transmission],
) {
  spec sent = burst.parts[0]
  spec bursts = earlier + [burst] + later
  spec heard = parts_of(bursts)
  spec traffic = burst.parts + parts_of(later) + pending

  require frames_in(burst.parts) == [sent]
  require every each in parts_of(later) + pending { each.sender is not :gateway }
  require earlier.is_empty() or (parts_of(earlier) == before.wire.pending and traffic == [sent])
  require every each in parts_of(earlier) { each.end <= sent.start }

  claim frames_in(heard) == [sent]
  claim heard + pending == parts_of(earlier) + traffic
  claim noise_in(heard + pending) == noise_in(parts_of(earlier)) + noise_in(traffic)
  claim every each in parts_of(earlier) + traffic { heard.has(each) or pending.has(each) }
  claim if parts_of(later).is_empty() {
    bursts.last() == burst and parts_of(bursts[..bursts.size - 1]) == parts_of(earlier)
  }

  claim if not earlier.is_empty() {
    every serial: Serial {
      sent_by(heard + pending, serial) == sent_by(before.wire.pending, serial)
    }
  }

  claim every sensor: Sensor {
    request_reaching(sensor, parts_of(earlier), sent) == request_reaching(sensor, [], sent)
  }

  prove frames_in(parts_of(earlier)).is_empty() and frames_in(parts_of(later)).is_empty()
}

// ## For Bus.assign

// After a search for a whole serial number, an order to the selected sensor moves just that one's
// address, and only if it hears both.
proof fn order_follows_search(
  before: Bus,
  midway: Bus,
  after: Bus,
  selecting: [Burst],
  ordering: [Burst],
  search: Search,
  address: Address?,
  settings: Settings,
) {
  spec first = frames_in(parts_of(selecting))[0]
  spec second = frames_in(parts_of(ordering))[0]

  require frames_in(parts_of(selecting)).size == 1 and frames_in(parts_of(ordering)).size == 1
  require search.scope is :any_sensor and search.bits == 32
  require frame.parse_request(first.bytes) == :search(search)
  require frame.parse_request(second.bytes) is some(:order(:selected, :set_address(given)))
    and given == address
  require is_exchange(before, midway, parts_of(selecting), first, settings.timeout)
  require is_exchange(midway, after, parts_of(ordering), second, settings.timeout)

  spec step = next_step(before.scripts, search.prefix)
  claim frames_in(parts_of(selecting + ordering)) == [first, second]
  claim every i, sensor in before.sensors {
    takes_it = sensor.profile.serial == search.prefix
      and hears_both(sensor, step, before.wire.pending, first, second)
    after.sensors[i].address == if takes_it { address } else { sensor.address }
  } by {
    frame.whole_prefix_is_exact(search)
    ready_for_order(before, midway, parts_of(selecting), first, second, settings.timeout, i)
  }
}

// What `Bus.exchange` claims of a frame that isn't a broadcast, as far as ASSIGN relies on it.
spec fn is_exchange(
  before: Bus,
  after: Bus,
  heard: [Transmission],
  sent: Transmission,
  timeout: Span,
) -> Bool {
  delivery = before.delivery_of(sent, timeout)
  sent.start == before.wire.now
    and delivery.all_acted(after.sensors)
    and delivery.all_counted(after.sensors)
    and delivery.all_answered(after.sensors, heard + after.wire.pending)
    and delivery.is_all_accounted_for(heard, after)
    and all_roused(after.sensors, sent)
}

// After a search for its whole serial number, a sensor is the lone choice and hears the next frame
// just if it hears both.
proof fn ready_for_order(
  before: Bus,
  after: Bus,
  heard: [Transmission],
  first: Transmission,
  second: Transmission,
  timeout: Span,
  at: Int,
) {
  spec waiting = before.wire.pending
  spec pending = after.wire.pending

  require 0 <= at < before.sensors.size
  require is_exchange(before, after, heard, first, timeout) and second.start == after.wire.now

  spec sensor = before.sensors[at]
  spec serial = sensor.profile.serial
  spec step = next_step(before.scripts, serial)
  spec seeks_it = frame.parse_request(first.bytes) is some(:search(search))
    and search.scope is :any_sensor
    and every each: Serial { search.is_prefix_of(each) == (each == serial) }

  claim if seeks_it {
    after.sensors[at].address == sensor.address
      and after.sensors[at].is_selected == (request_heard(sensor, waiting, first) is not none)
  }

  claim if seeks_it and after.sensors[at].is_selected {
    is_lone_choice(after.sensors, after.sensors[at])
      and (request_heard(after.sensors[at], pending, second) is not none)
        == hears_both(sensor, step, waiting, first, second)
  }

  if seeks_it and after.sensors[at].is_selected {
    // No other sensor answered the search, so only this one's reply can have joined what's owed.
    prove every j, other in after.sensors { other.is_selected == (j == at) }
    prove every j, other in after.sensors {
      if j != at {
        sent_by(heard + pending, other.profile.serial) == sent_by(waiting, other.profile.serial)
      }
    }

    prove every each in pending {
      if each.sender is :noise { noise_in(heard + pending).has(each) }
    }

    prove every each in pending {
      every other in after.sensors {
        if each.is_from(other.profile.serial) {
          sent_by(heard + pending, other.profile.serial).has(each)
        }
      }
    }

    prove every each in pending { waiting.has(each) or each.is_from(serial) }

    // That reply is still owed unless it was dropped, or started before the second frame.
    prove sent_by(waiting, serial).is_empty()
    prove if step is :drop {
      sent_by(heard + pending, serial).is_empty()
    } else {
      sent_by(heard + pending, serial) is [own]
        and own.start == first.end + step.delay_from(sensor.profile.delay)
    }

    prove sent_by(pending, serial).is_empty()
      == (step is :drop or first.end + step.delay_from(sensor.profile.delay) < second.start)
  }
}
