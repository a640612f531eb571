// The faults that a caller can order for a sensor's replies.
import ./frame { Serial }
import ./timing { Span }

pub type CutSize = Int where 1 <= it <= 7
pub type ByteNumber = Int where 1 <= it <= 8

// What becomes of one reply.
pub type Step = ok | drop | slow(Span) | cut(CutSize) | flip(ByteNumber)

pub fn Step.added_delay(self) -> Span {
  if self is :slow(span) { span } else { 0 }
}

// The claims' own account of a reply's delay and bytes, which shares nothing with the code.
pub spec fn Step.delay_from(self, usual: Int) -> Int {
  if self is :slow(span) { usual + span } else { usual }
}

pub spec fn Step.turns_into(self, usual: [u8], sent: [u8]) -> Bool {
  match self {
    :ok | :drop | :slow(_) => sent == usual
    :cut(n) => sent.size == min(n, usual.size - 1) and sent == usual[..sent.size]
    :flip(n) => sent.size == usual.size and every i, byte in usual {
      sent[i] == if i + 1 == min(n, usual.size) { ~byte } else { byte }
    }
  }
}

// Returns the bytes that are sent in place of the reply's.
pub fn Step.distort(self, take bytes: List<u8>) -> List<u8> {
  proved require not bytes.is_empty()

  claim @turns_into(old bytes, result)

  match self {
    :cut(size) => bytes.truncate(min(size, bytes.size - 1))
    :flip(number) => bytes[min(number, bytes.size) - 1] ^= 0xff
    :ok | :drop | :slow(_) => {}
  }

  bytes
}

pub type Steps = List<Step> where it.size <= 16

// The steps that a sensor has left, the next one first.
pub data Script { steps: Steps = [], repeats: Bool = false }

// They're kept apart from the sensors, which then own no memory, so that the copy of the bus that
// each command works on is quick to make.
pub type Scripts = Map<Serial, Script>

pub spec fn script_of(scripts: Scripts, serial: Serial) -> Script {
  scripts.get(serial) else Script {}
}

pub spec fn next_step(scripts: Scripts, serial: Serial) -> Step {
  script_of(scripts, serial).steps.first() else :ok
}

// The first step, if there was one, has gone, or gone to the back.
pub spec fn is_one_step_on(before: Script, after: Script) -> Bool {
  first = before.steps.first() else return after == before
  after.repeats == before.repeats
    and after.steps == if before.repeats { before.steps[1..] + [first] } else { before.steps[1..] }
}

// Returns the step for the reply that's due from this sensor. With none left, it's the usual reply.
pub fn spend_step(edit scripts: Scripts, serial: Serial) -> Step {
  claim result == next_step(old scripts, serial)
  claim is_one_step_on(script_of(old scripts, serial), script_of(scripts, serial))
  claim every other: Serial {
    scripts.has(other) == (old scripts).has(other)
      and (other == serial or scripts.get(other) == (old scripts).get(other))
  }

  edit script = scripts.get(serial) else return :ok
  if script.steps.is_empty() { return :ok }
  step = script.steps.remove(0)
  if script.repeats { script.steps.push(step) }
  step
}
