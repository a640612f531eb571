// The terms that the bus's claims use. None of this is built into the program.
part of bus

// ## The bus

spec fn is_from_one_of(part: Transmission, sensors: [Sensor]) -> Bool {
  any sensor in sensors { part.is_from(sensor.profile.serial) }
}

spec fn have_own_serials(sensors: [Sensor]) -> Bool {
  every i in 0..sensors.size {
    every j in 0..i { sensors[i].profile.serial != sensors[j].profile.serial }
  }
}

// Claims use this, and not `index_of`, so that a slip in the code can't change what they say.
spec fn Bus.has(self, serial: Serial) -> Bool {
  any sensor in @sensors { sensor.profile.serial == serial }
}

spec fn Bus.differs_only_in_pending(self, before: Bus) -> Bool {
  identical(@sensors, before.sensors)
    and identical(@scripts, before.scripts)
    and @wire.now == before.wire.now
    and @wire.history == before.wire.history
}

// ## An exchange

spec fn frames_in(traffic: [Transmission]) -> [Transmission] {
  traffic.filter(each => each.sender is :gateway)
}

// One of the gateway's frames, and the bus as it was before it. The methods say what the frame has
// to leave behind. Their `traffic` is all that has been heard since, and all that's still to come.
spec data Delivery {
  sent: Transmission,
  timeout: Span,
  sensors: [Sensor],
  scripts: Scripts,
  pending: [Transmission],
}

spec fn Bus.delivery_of(self, sent: Transmission, timeout: Span) -> Delivery {
  Delivery { sent, timeout, sensors: @sensors, scripts: @scripts, pending: @wire.pending }
}

// All that was pending has been heard or is still to come, and noise just once. What's heard has
// ended, and is the frame, noise or a plugged-in sensor's reply.
spec fn Delivery.is_all_accounted_for(self, heard: [Transmission], after: Bus) -> Bool {
  (every each in @pending { heard.has(each) or after.wire.pending.has(each) })
    and noise_in(heard + after.wire.pending) == noise_in(@pending)
    and every part in heard {
      part.end <= after.wire.now
        and (part == @sent or part.sender is :noise or is_from_one_of(part, after.sensors))
    }
}

// ## What the sensors do

// A frame reaches a sensor if it's awake and at that speed, nothing runs into the frame, and its
// own reply isn't still to come. This is what it makes of it, unless it's deaf.
spec fn request_reaching(sensor: Sensor, pending: [Transmission], sent: Transmission) -> Request? {
  is_undisturbed = every each in pending {
    each.end <= sent.start or (sent.end <= each.start and not each.is_from(sensor.profile.serial))
  }

  if sensor.can_hear(sent.speed, sent.start) and is_undisturbed {
    frame.parse_request(sent.bytes)
  } else {
    none
  }
}

spec fn request_heard(sensor: Sensor, pending: [Transmission], sent: Transmission) -> Request? {
  sensor.unless_deaf(request_reaching(sensor, pending, sent))
}

spec fn is_lone_choice(sensors: [Sensor], sensor: Sensor) -> Bool {
  sensor.is_selected and sensors.count(each => each.is_selected) == 1
}

// Any sensor whose address changed was selected, and no other was.
spec fn only_lone_choice_moved(before: [Sensor], after: [Sensor]) -> Bool {
  after.size == before.size and every i, sensor in before {
    if after[i].address != sensor.address {
      every j, other in before { other.is_selected == (j == i) }
    }
  }
}

// Each sensor that hears the frame has done what it asks of that sensor. One that doesn't keeps its
// address and its sample, and isn't selected.
spec fn Delivery.all_acted(self, after: [Sensor]) -> Bool {
  after.size == @sensors.size and every i, sensor in @sensors {
    request = request_heard(sensor, @pending, @sent)
    has_acted(sensor, after[i], request, is_lone_choice(@sensors, sensor))
  }
}

// A deaf count goes down for just the frames that it makes its sensor miss.
spec fn Delivery.all_counted(self, after: [Sensor]) -> Bool {
  after.size == @sensors.size and every i, sensor in @sensors {
    has_counted(sensor, after[i], request_reaching(sensor, @pending, @sent))
  }
}

// A sensor with a count left has done nothing about the frame.
spec fn Delivery.deaf_did_nothing(self, after: Bus, traffic: [Transmission]) -> Bool {
  after.sensors.size == @sensors.size and every i, before in @sensors {
    serial = before.profile.serial
    if before.deaf_count > 0 {
      after.sensors[i].address == before.address
        and after.sensors[i].sample == before.sample
        and not after.sensors[i].is_selected
        and sent_by(traffic, serial) == sent_by(@pending, serial)
        and script_of(after.scripts, serial) == script_of(@scripts, serial)
    }
  }
}

// Every sensor counts its idle time from the frame's end, whether it heard the frame or not.
spec fn all_roused(sensors: [Sensor], sent: Transmission) -> Bool {
  every sensor in sensors { sensor == sensor.after_frame(sent.end) }
}

// ## Their replies

spec fn Delivery.reply_due(self, before: Sensor, after: Sensor) -> Reply? {
  due_reply(before, after, request_heard(before, @pending, @sent), is_lone_choice(@sensors, before))
}

spec fn Delivery.all_answered(self, after: [Sensor], traffic: [Transmission]) -> Bool {
  after.size == @sensors.size and every i, sensor in @sensors {
    @has_answered(sensor, after[i], sent_by(traffic, sensor.profile.serial))
  }
}

// If a reply is due, the sensor sends that and nothing else, at its own speed and after its own
// delay, as its step has it. If none is, or the step drops it, it sends just what it owed before.
spec fn Delivery.has_answered(self, before: Sensor, after: Sensor, own: [Transmission]) -> Bool {
  step = next_step(@scripts, before.profile.serial)
  if @reply_due(before, after) is some(reply) and step is not :drop {
    own is [only] and @is_sent_as(reply, only, before.profile, step)
  } else {
    own == sent_by(@pending, before.profile.serial)
  }
}

spec fn Delivery.is_sent_as(
  self,
  reply: Reply,
  own: Transmission,
  profile: Profile,
  step: Step,
) -> Bool {
  opaque
  step.turns_into(reply.encode(), own.bytes)
    and (step is :cut(_) | :flip(_) or frame.parse_reply(own.bytes) == reply)
    and own.carries(own.bytes, profile.speed)
    and own.start == @sent.end + step.delay_from(profile.delay)
    and own.sender is :sensor(responder)
    and responder.step == step
    and responder.delay == step.delay_from(profile.delay)
    and responder.is_late == (own.start >= @sent.end + @timeout)
}

spec fn Delivery.all_spent(self, after: [Sensor], scripts: Scripts) -> Bool {
  after.size == @sensors.size and every i, sensor in @sensors {
    @has_spent(sensor, after[i], script_of(scripts, sensor.profile.serial))
  }
}

// The sensor has spent one step if a reply was due, and otherwise none.
spec fn Delivery.has_spent(self, before: Sensor, after: Sensor, left: Script) -> Bool {
  script = script_of(@scripts, before.profile.serial)
  if @reply_due(before, after) is none { left == script } else { is_one_step_on(script, left) }
}

// ## Broadcasts

// The frame went out intact after all that was pending, and nothing follows it, now or later.
spec fn Delivery.went_out_last(self, bursts: [Burst], still_pending: [Transmission]) -> Bool {
  bursts.last() is some(last)
    and last.fate is :intact
    and last.start == @sent.start
    and last.heard == @sent.bytes
    and parts_of(bursts[..bursts.size - 1]) == @pending
    and still_pending.is_empty()
}

// If the frame is a broadcast, every sensor that's awake at its speed has obeyed it, deaf or not,
// whatever it says and whatever was pending.
spec fn Delivery.all_obeyed_broadcast(self, after: [Sensor]) -> Bool {
  request = frame.parse_request(@sent.bytes)
  after.size == @sensors.size and every i, sensor in @sensors {
    if request is some(:order(:everyone, order)) and sensor.can_hear(@sent.speed, @sent.start) {
      has_obeyed(sensor, after[i], order, is_lone_choice(@sensors, sensor))
    }
  }
}

// The same for the two broadcasts that change a sensor, but from their bytes, which checks the
// parser. Each takes the sample, and the lone choice takes the address or drops its own for a zero.
spec fn Delivery.all_obeyed_bytes(self, after: [Sensor]) -> Bool {
  after.size == @sensors.size and every i, sensor in @sensors {
    if sensor.can_hear(@sent.speed, @sent.start) {
      match checksum.body_of(@sent.bytes) {
        some([0xff, 0x03, tag]) => after[i].sample?.tag == tag
        some([0xff, 0x04, number]) if number <= 247 and is_lone_choice(@sensors, sensor) =>
          after[i].address == Address.of(number)
        else => true
      }
    }
  }
}

// ## ASSIGN

// The sensor isn't deaf, is always awake at that speed, and starts its next reply in time.
spec fn is_prompt(sensor: Sensor, step: Step, settings: Settings) -> Bool {
  sensor.deaf_count == 0
    and sensor.profile.habit is :always_awake
    and sensor.profile.speed == settings.speed
    and step.delay_from(sensor.profile.delay) < settings.timeout
}

// No reply was owed, and any noise that was waiting missed the gateway's frames.
spec fn is_quiet_for(pending: [Transmission], frames: [Transmission]) -> Bool {
  every each in pending {
    each.sender is :noise and every sent in frames { not overlap(each, sent) }
  }
}

// The sensor hears each frame as it would any other. The first keeps a dozer awake, and unless its
// reply to that is dropped, it's busy until the reply has gone out.
spec fn hears_both(
  sensor: Sensor,
  step: Step,
  pending: [Transmission],
  first: Transmission,
  second: Transmission,
) -> Bool {
  request_heard(sensor, pending, first) is not none
    and request_heard(sensor.after_frame(first.end), pending, second) is not none
    and (step is :drop or first.end + step.delay_from(sensor.profile.delay) < second.start)
}
