// Takes one of the gateway's frames to the sensors, and schedules their replies.
part of bus

// Sends a frame, has the sensors that hear it act on it, and schedules their replies.
fn Bus.transmit(edit self, bytes: [u8], settings: Settings) -> Burst {
  require not bytes.is_empty()
  proved require bytes.size <= max_frame_size and @wire.now + 2 * max_wait <= max_time

  spec sent = result.parts[0]
  spec delivery = (old self).delivery_of(sent, settings.timeout)

  // These are the claims of `Bus.exchange`, for just the burst that holds the frame.
  claim result.begins_with_frame(bytes, settings.speed) and result.start == old @wire.now
  claim frames_in(result.parts) == [sent] and @wire.now <= old @wire.now + max_wait
  claim delivery.all_acted(@sensors) and delivery.all_counted(@sensors)
  claim delivery.all_answered(@sensors, result.parts + @wire.pending)
  claim delivery.all_spent(@sensors, @scripts) and all_roused(@sensors, sent)
  claim only_lone_choice_moved(old @sensors, @sensors)
  claim delivery.is_all_accounted_for(result.parts, self)
  claim @wire.history == old @wire.history + result.events() and result.was_heard_at(settings.speed)
  claim if old @wire.pending.is_empty() and frame.is_broadcast(bytes) {
    result.fate is :intact and result.heard == bytes and @wire.pending.is_empty()
  }

  burst = @wire.send(settings.speed, bytes)
  spec pending = @wire.pending
  replies = deliver(edit @sensors, edit @scripts, @wire, burst, settings)
  @wire.schedule_all(replies)
  proof {
    only_first_is_frame(burst.parts, pending, old @wire.pending)
    replies_are_added(old @wire.pending, burst.parts, pending, replies, @wire.pending)
    senders_stay_known(old @sensors, @sensors, pending, replies, @wire.pending)
  }

  burst
}

// Has each sensor that hears the gateway's frame act on it, and returns their replies.
fn deliver(
  edit sensors: [Sensor],
  edit scripts: Scripts,
  wire: Wire,
  burst: Burst,
  settings: Settings,
) -> List<Transmission> {
  spec sent = burst.parts[0]
  spec pending = burst.parts[1..] + wire.pending
  spec delivery = Delivery {
    sent,
    timeout: settings.timeout,
    sensors: old sensors,
    scripts: old scripts,
    pending,
  }

  proved require have_own_serials(sensors) and sent.end + max_wait <= max_time
  proved require is_just_sent(burst, wire, settings.speed)

  claim every reply in result { sent.end <= reply.start and reply.end <= sent.end + max_wait }
  claim noise_in(result).is_empty() and every reply in result { is_from_one_of(reply, old sensors) }
  claim every i, sensor in sensors { sensor.profile == (old sensors)[i].profile }
  claim delivery.all_acted(sensors) and delivery.all_counted(sensors)
  claim delivery.all_answered(sensors, pending + result)
  claim delivery.all_spent(sensors, scripts) and all_roused(sensors, sent)
  claim only_lone_choice_moved(old sensors, sensors)
  claim if frame.is_broadcast(burst.heard) { result.is_empty() }

  proof who_is_reached(burst, wire, settings.speed)
  request = frame.parse_request(burst.heard)
  frame_end = burst.parts[0].end
  selected_count = sensors.count(sensor => sensor.is_selected)
  var replies = List<Transmission>()
  for at, edit sensor in sensors {
    invariant delivery.has_replied_up_to(at, sensors, scripts, replies)

    serial = sensor.profile.serial
    is_reached =
      sensor.is_listening(settings.speed, burst.start) and not wire.is_owed_reply_by(serial)
    offered = if is_reached { request } else { none }
    reply = sensor.receive(offered, frame_end, selected_count) else continue
    step = fault.spend_step(edit scripts, serial)
    if step is :drop { continue }
    replies.push(transmission_of(reply, sensor.profile, step, frame_end, settings.timeout))
  }

  replies
}

// The reply as it goes on the wire, once its step has slowed, cut or flipped it.
fn transmission_of(
  reply: Reply,
  profile: Profile,
  step: Step,
  frame_end: Int,
  timeout: Span,
) -> Transmission {
  proved require frame_end + max_wait <= max_time

  delay = profile.delay + step.added_delay()
  responder = Responder { serial: profile.serial, delay, is_late: delay >= timeout, step }
  Transmission(:sensor(responder), profile.speed, step.distort(reply.encode()), frame_end + delay)
}
