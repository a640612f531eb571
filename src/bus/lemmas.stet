// The reasons why the bus's claims hold. Only the prover needs them.
part of bus

// After a search for its whole serial number, a sensor is the lone choice and hears the next frame
// just if it hears both.
proof fn ready_for_order(
  before: Bus,
  after: Bus,
  heard: [Transmission],
  first: Transmission,
  second: Transmission,
  timeout: Span,
  at: Int,
) {
  spec waiting = before.wire.pending
  spec pending = after.wire.pending

  require 0 <= at < before.sensors.size
  require all_acted(before.sensors, after.sensors, waiting, first)
  require all_counted(before.sensors, after.sensors, waiting, first)
  require all_roused(after.sensors, first)
  require all_answered(
    before.sensors,
    after.sensors,
    before.scripts,
    waiting,
    heard + pending,
    first,
    timeout,
  )
  require noise_in(heard + pending) == noise_in(waiting)
  require every each in waiting { heard.has(each) or pending.has(each) }
  require every part in heard { part.end <= second.start }
  require first.start == before.wire.now and second.start == after.wire.now

  spec sensor = before.sensors[at]
  spec serial = sensor.profile.serial
  spec step = next_step(before.scripts, serial)
  spec seeks_it = frame.parse_request(first.bytes) is some(:search(search))
    and search.scope is :any_sensor
    and every each: Serial { search.is_prefix_of(each) == (each == serial) }

  claim if seeks_it {
    after.sensors[at].address == sensor.address
      and after.sensors[at].is_selected == (request_heard(sensor, waiting, first) is not none)
  }

  claim if seeks_it and after.sensors[at].is_selected {
    is_lone_choice(after.sensors, after.sensors[at])
      and (request_heard(after.sensors[at], pending, second) is not none)
        == hears_both(sensor, step, waiting, first, second)
  }

  if seeks_it and after.sensors[at].is_selected {
    // No other sensor answered the search, so only this one's reply can have joined what's owed.
    prove every j, other in after.sensors { other.is_selected == (j == at) }
    prove every j, other in after.sensors {
      if j != at {
        sent_by(heard + pending, other.profile.serial) == sent_by(waiting, other.profile.serial)
      }
    }

    prove every each in pending {
      if each.sender is :noise { noise_in(heard + pending).has(each) }
    }

    prove every each in pending {
      every other in after.sensors {
        if each.is_from(other.profile.serial) {
          sent_by(heard + pending, other.profile.serial).has(each)
        }
      }
    }

    prove every each in pending { waiting.has(each) or each.is_from(serial) }

    // That reply is still owed unless it was dropped, or started before the second frame.
    prove sent_by(waiting, serial).is_empty()
    prove if step is :drop {
      sent_by(heard + pending, serial).is_empty()
    } else {
      sent_by(heard + pending, serial) is [own]
        and own.start == first.end + step.delay_from(sensor.profile.delay)
    }

    prove sent_by(pending, serial).is_empty()
      == (step is :drop or first.end + step.delay_from(sensor.profile.delay) < second.start)
  }
}

// On a quiet wire, nothing keeps a sensor from hearing an exchange's frame.
proof fn frame_is_clear(waiting: [Transmission], bursts: [Burst], bytes: [u8]) {
  claim if is_quiet_for(waiting, bursts) {
    every serial: Serial { sent_by(waiting, serial).is_empty() }
  }

  claim if is_quiet_for(waiting, bursts)
      and frame_in(bursts, bytes) is some(ours)
      and ours.sender is :gateway {
    every each in waiting { each.sender is :noise and not overlap(each, ours) }
  }
}

proof fn quiet_for_both(waiting: [Transmission], first: [Burst], second: [Burst]) {
  claim if is_quiet_for(waiting, first + second) {
    is_quiet_for(waiting, first) and is_quiet_for(waiting, second)
  }
}

proof fn only_first_is_frame(
  parts: [Transmission],
  pending: [Transmission],
  before: [Transmission],
) {
  require parts.first() is some(first) and first.sender is :gateway
  require parts + pending == [parts[0]] + before
  require every each in before { each.sender is not :gateway }

  claim frames_in(parts) == [parts[0]]

  prove parts == [parts[0]] + before[..parts.size - 1]
}

// Of what was pending `before`, some has been heard and the rest is still `pending`. Then new
// replies are scheduled. Each sensor's traffic is what it was, or else its one new reply.
proof fn replies_are_added(
  before: [Transmission],
  heard: [Transmission],
  pending: [Transmission],
  replies: [Transmission],
  after: [Transmission],
) {
  require is_permutation(after, pending + replies)
  require every serial: Serial { sent_by(heard + pending, serial) == sent_by(before, serial) }
  require every serial: Serial {
    if sent_by(replies, serial).is_empty() { sent_by(after, serial) == sent_by(pending, serial) }
  }

  claim every serial: Serial {
    if sent_by(replies, serial).is_empty() {
      sent_by(heard + after, serial) == sent_by(before, serial)
    }
  }

  claim every serial: Serial {
    if sent_by(replies, serial).size == 1 and sent_by(before, serial).is_empty() {
      sent_by(heard + after, serial) == sent_by(replies, serial)
    }
  }

  prove every serial: Serial {
    is_permutation(sent_by(after, serial), sent_by(pending, serial) + sent_by(replies, serial))
  }
}
