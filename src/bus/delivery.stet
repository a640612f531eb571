// Takes one of the gateway's frames to the sensors, and schedules their replies.
part of bus

// Sends a frame, has the sensors that hear it act on it, and schedules their replies.
fn Bus.transmit(edit self, bytes: [u8], settings: Settings) -> Burst {
  require not bytes.is_empty()
  proved require bytes.size <= max_frame_size and @wire.now + 2 * max_wait <= max_time

  claim result.parts[0].end <= @wire.now <= old @wire.now + max_wait
  claim @wire.history == old @wire.history + result.events()
  claim result.was_heard_at(settings.speed)
  claim every part in result.parts {
    part == result.parts[0] or part.sender is :noise or is_from_one_of(part, @sensors)
  }

  claim every each in old @wire.pending { result.parts.has(each) or @wire.pending.has(each) }
  claim result.begins_with_frame(bytes, settings.speed) and result.start == old @wire.now
  claim all_acted(old @sensors, @sensors, old @wire.pending, result.parts[0])
  claim all_counted(old @sensors, @sensors, old @wire.pending, result.parts[0])
  claim all_roused(@sensors, result.parts[0])
  claim frames_in(result.parts) == [result.parts[0]]
  claim all_answered(
    old @sensors,
    @sensors,
    old @scripts,
    old @wire.pending,
    result.parts + @wire.pending,
    result.parts[0],
    settings.timeout,
  )
  claim all_spent(
    old @sensors,
    @sensors,
    old @scripts,
    @scripts,
    old @wire.pending,
    result.parts[0],
  )
  claim noise_in(result.parts + @wire.pending) == noise_in(old @wire.pending)
  claim only_lone_choice_moved(old @sensors, @sensors)
  claim if old @wire.pending.is_empty() and frame.is_broadcast(bytes) {
    result.fate is :intact and result.heard == bytes and @wire.pending.is_empty()
  }

  burst = @wire.send(settings.speed, bytes)
  proof only_first_is_frame(burst.parts, @wire.pending, old @wire.pending)
  replies = deliver(edit @sensors, edit @scripts, @wire, burst, settings)
  spec pending = @wire.pending

  // The two ways to say who's reached agree, and a sensor that's reached owed nothing.
  prove every sensor in old @sensors {
    request = request_for(sensor, @wire, burst, settings.speed)
    request == request_reaching(sensor, old @wire.pending, burst.parts[0])
      and (request is none or sent_by(old @wire.pending, sensor.profile.serial).is_empty())
  }

  @wire.schedule_all(replies)
  proof replies_are_added(old @wire.pending, burst.parts, pending, replies, @wire.pending)
  burst
}

// Has each sensor that hears the gateway's frame act on it, and returns their replies.
fn deliver(
  edit sensors: [Sensor],
  edit scripts: Scripts,
  wire: Wire,
  burst: Burst,
  settings: Settings,
) -> List<Transmission> {
  proved require have_own_serials(sensors) and burst.parts[0].end + max_wait <= max_time

  claim every reply in result {
    burst.parts[0].end <= reply.start and reply.end <= burst.parts[0].end + max_wait
  }

  claim every i, before in old sensors {
    reaching = request_for(before, wire, burst, settings.speed)
    has_acted(before, sensors[i], before.unless_deaf(reaching), is_lone_choice(old sensors, before))
      and has_counted(before, sensors[i], reaching)
  }

  claim every i, before in old sensors {
    request = before.unless_deaf(request_for(before, wire, burst, settings.speed))
    due = due_reply(before, sensors[i], request, is_lone_choice(old sensors, before))
    step = next_step(old scripts, before.profile.serial)
    has_answered(before.profile, due, step, [], result, burst.parts[0].end, settings.timeout)
      and has_spent(before.profile.serial, due, old scripts, scripts)
  }

  claim every reply in result {
    any before in old sensors {
      reply.is_from(before.profile.serial) and before.can_hear(settings.speed, burst.start)
    }
  }

  claim all_roused(sensors, burst.parts[0])
  claim every i, sensor in sensors { sensor.profile == (old sensors)[i].profile }
  claim only_lone_choice_moved(old sensors, sensors)
  claim if frame.is_broadcast(burst.heard) { result.is_empty() }

  request = frame.parse_request(burst.heard)
  frame_end = burst.parts[0].end
  selected_count = sensors.count(sensor => sensor.is_selected)
  var replies = List<Transmission>()
  for at, edit sensor in sensors {
    // Serial numbers differ, so one sensor's reply or script is never taken for another's.
    invariant every i in at..sensors.size {
      later = (old sensors)[i].profile.serial
      sent_by(replies, later).is_empty() and scripts.get(later) == (old scripts).get(later)
    }

    invariant every i in 0..at {
      before = (old sensors)[i]
      due = due_reply(
        before,
        sensors[i],
        before.unless_deaf(request_for(before, wire, burst, settings.speed)),
        is_lone_choice(old sensors, before),
      )
      spent = next_step(old scripts, before.profile.serial)
      has_answered(before.profile, due, spent, [], replies, frame_end, settings.timeout)
        and has_spent(before.profile.serial, due, old scripts, scripts)
    }

    Profile { serial, speed, .. } = sensor.profile
    is_reached =
      sensor.is_listening(settings.speed, burst.start) and not wire.is_owed_reply_by(serial)
    offered = if is_reached { request } else { none }
    reply = sensor.receive(offered, frame_end, selected_count) else continue
    step = fault.spend_step(edit scripts, serial)
    if step is :drop { continue }
    delay = sensor.profile.delay + step.added_delay()
    responder = Responder { serial, delay, is_late: delay >= settings.timeout, step }
    bytes = step.distort(reply.encode())
    replies.push(Transmission(:sensor(responder), speed, bytes, frame_end + delay))
  }

  replies
}
