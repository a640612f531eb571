// The terms that the bus's claims use. None of this is built into the program.
part of bus

spec fn is_from_one_of(part: Transmission, sensors: [Sensor]) -> Bool {
  any sensor in sensors { part.is_from(sensor.profile.serial) }
}

spec fn have_own_serials(sensors: [Sensor]) -> Bool {
  every i in 0..sensors.size {
    every j in 0..i { sensors[i].profile.serial != sensors[j].profile.serial }
  }
}

spec fn Bus.has(self, serial: Serial) -> Bool {
  any sensor in @sensors { sensor.profile.serial == serial }
}

spec fn Bus.differs_only_in_pending(self, before: Bus) -> Bool {
  identical(@sensors, before.sensors)
    and identical(@scripts, before.scripts)
    and @wire.now == before.wire.now
    and @wire.history == before.wire.history
}

spec fn all_sampled(before: [Sensor], after: [Sensor], tag: u8, speed: Speed, now: Int) -> Bool {
  after.size == before.size and every i, sensor in before {
    if sensor.can_hear(speed, now) { after[i].sample?.tag == tag }
  }
}

// Any sensor whose address changed was selected, and no other was.
spec fn only_lone_choice_moved(before: [Sensor], after: [Sensor]) -> Bool {
  after.size == before.size and every i, sensor in before {
    if after[i].address != sensor.address {
      every j, other in before { other.is_selected == (j == i) }
    }
  }
}

// A search, even one that was garbled, changes no address and leaves only its matches selected.
spec fn only_narrowed(before: [Sensor], after: [Sensor], search: Search) -> Bool {
  after.size == before.size and every i, sensor in before {
    after[i].address == sensor.address
      and (not after[i].is_selected or search.is_prefix_of(sensor.profile.serial))
  }
}

// The gateway's frame comes first in an exchange, except that a broadcast comes last.
spec fn frame_in(bursts: [Burst], bytes: [u8]) -> Transmission? {
  burst = try if frame.is_broadcast(bytes) { bursts.last() } else { bursts.first() }
  burst.parts.first()
}

// A frame reaches a sensor if it's awake and at that speed, nothing runs into the frame, and its
// own reply isn't still to come. This is what it makes of it, unless it's deaf.
spec fn request_reaching(sensor: Sensor, pending: [Transmission], sent: Transmission) -> Request? {
  is_undisturbed = every each in pending {
    each.end <= sent.start or (sent.end <= each.start and not each.is_from(sensor.profile.serial))
  }

  if sensor.can_hear(sent.speed, sent.start) and is_undisturbed {
    frame.parse_request(sent.bytes)
  } else {
    none
  }
}

spec fn request_heard(sensor: Sensor, pending: [Transmission], sent: Transmission) -> Request? {
  sensor.unless_deaf(request_reaching(sensor, pending, sent))
}

spec fn all_counted(
  before: [Sensor],
  after: [Sensor],
  pending: [Transmission],
  sent: Transmission,
) -> Bool {
  after.size == before.size and every i, sensor in before {
    has_counted(sensor, after[i], request_reaching(sensor, pending, sent))
  }
}

spec fn all_roused(sensors: [Sensor], sent: Transmission) -> Bool {
  every sensor in sensors { sensor == sensor.after_frame(sent.end) }
}

spec fn frames_in(traffic: [Transmission]) -> [Transmission] {
  traffic.filter(each => each.sender is :gateway)
}

spec fn is_lone_choice(sensors: [Sensor], sensor: Sensor) -> Bool {
  sensor.is_selected and sensors.count(each => each.is_selected) == 1
}

spec fn all_acted(
  before: [Sensor],
  after: [Sensor],
  pending: [Transmission],
  sent: Transmission,
) -> Bool {
  after.size == before.size and every i, sensor in before {
    has_acted(
      sensor,
      after[i],
      request_heard(sensor, pending, sent),
      is_lone_choice(before, sensor),
    )
  }
}

// If a reply is due, the sensor sends that and nothing else, at its own speed and after its own
// delay, as its step has it. If none is, or the step drops it, it sends just what it owed before.
spec fn has_answered(
  profile: Profile,
  due: Reply?,
  step: Step,
  pending: [Transmission],
  traffic: [Transmission],
  frame_end: Int,
  timeout: Span,
) -> Bool {
  own = sent_by(traffic, profile.serial)
  reply = due else return own == sent_by(pending, profile.serial)
  if step is :drop { return own == sent_by(pending, profile.serial) }
  own is [only] and delivers(only, reply, step, profile, frame_end, timeout)
}

spec fn delivers(
  sent: Transmission,
  reply: Reply,
  step: Step,
  profile: Profile,
  frame_end: Int,
  timeout: Span,
) -> Bool {
  opaque
  step.turns_into(reply.encode(), sent.bytes)
    and (step is :cut(_) | :flip(_) or frame.parse_reply(sent.bytes) == reply)
    and sent.carries(sent.bytes, profile.speed)
    and sent.start == frame_end + step.delay_from(profile.delay)
    and sent.sender is :sensor(responder)
    and responder.step == step
    and responder.delay == step.delay_from(profile.delay)
    and responder.is_late == (sent.start >= frame_end + timeout)
}

spec fn all_answered(
  before: [Sensor],
  after: [Sensor],
  scripts: Scripts,
  pending: [Transmission],
  traffic: [Transmission],
  sent: Transmission,
  timeout: Span,
) -> Bool {
  after.size == before.size and every i, sensor in before {
    request = request_heard(sensor, pending, sent)
    due = due_reply(sensor, after[i], request, is_lone_choice(before, sensor))
    step = next_step(scripts, sensor.profile.serial)
    has_answered(sensor.profile, due, step, pending, traffic, sent.end, timeout)
  }
}

// The sensor has spent one step if a reply was due, and otherwise none.
spec fn has_spent(serial: Serial, due: Reply?, before: Scripts, after: Scripts) -> Bool {
  if due is none { return script_of(after, serial) == script_of(before, serial) }
  is_one_step_on(script_of(before, serial), script_of(after, serial))
}

spec fn all_spent(
  before: [Sensor],
  after: [Sensor],
  scripts_before: Scripts,
  scripts_after: Scripts,
  pending: [Transmission],
  sent: Transmission,
) -> Bool {
  after.size == before.size and every i, sensor in before {
    request = request_heard(sensor, pending, sent)
    due = due_reply(sensor, after[i], request, is_lone_choice(before, sensor))
    has_spent(sensor.profile.serial, due, scripts_before, scripts_after)
  }
}

spec fn is_prompt(profile: Profile, scripts: Scripts, settings: Settings) -> Bool {
  profile.habit is :always_awake
    and profile.speed == settings.speed
    and next_step(scripts, profile.serial).delay_from(profile.delay) < settings.timeout
}

// No reply was owed, and any noise that was waiting missed the gateway's frames.
spec fn is_quiet_for(waiting: [Transmission], bursts: [Burst]) -> Bool {
  opaque
  every each in waiting {
    each.sender is :noise and every part in parts_of(bursts) {
      if part.sender is :gateway { not overlap(each, part) }
    }
  }
}

// The sensor hears each frame as it would any other. The first keeps a dozer awake, and unless its
// reply to that is dropped, it's busy until the reply has gone out.
spec fn hears_both(
  sensor: Sensor,
  step: Step,
  pending: [Transmission],
  first: Transmission,
  second: Transmission,
) -> Bool {
  request_heard(sensor, pending, first) is not none
    and request_heard(sensor.after_frame(first.end), pending, second) is not none
    and (step is :drop or first.end + step.delay_from(sensor.profile.delay) < second.start)
}

// The same as `request_reaching`, in terms of the wire as the burst has left it.
spec fn request_for(sensor: Sensor, wire: Wire, burst: Burst, speed: Speed) -> Request? {
  if not sensor.can_hear(speed, burst.start) or wire.is_owed_reply_by(sensor.profile.serial) {
    return none
  }

  frame.parse_request(burst.heard)
}
