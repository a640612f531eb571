// The faults that a caller can order for a sensor's replies.
import ./frame { Serial }
import ./timing { Span }

pub type CutSize = Int where 1 <= it <= 7
pub type ByteNumber = Int where 1 <= it <= 8

// What becomes of one reply.
pub type Step = ok | drop | slow(Span) | cut(CutSize) | flip(ByteNumber)

pub fn Step.added_delay(self) -> Span {
  if self is :slow(span) { span } else { 0 }
}

// Returns the bytes that are sent in place of the reply's.
pub fn Step.distort(self, take bytes: List<u8>) -> List<u8> {
  match self {
    :cut(size) => bytes.truncate(min(size, bytes.size - 1))
    :flip(number) => bytes[min(number, bytes.size) - 1] ^= 0xff
    :ok | :drop | :slow(_) => {}
  }

  bytes
}

pub type Steps = List<Step> where it.size <= 16

// The steps that a sensor has left, the next one first.
pub data Script { steps: Steps = [], repeats: Bool = false }

// They're kept apart from the sensors, which then own no memory, so that the copy of the bus that
// each command works on is quick to make.
pub type Scripts = Map<Serial, Script>

// Returns the step for the reply that's due from this sensor. With none left, it's the usual reply.
pub fn spend_step(edit scripts: Scripts, serial: Serial) -> Step {
  edit script = scripts.get(serial) else return :ok
  if script.steps.is_empty() { return :ok }
  step = script.steps.remove(0)
  if script.repeats { script.steps.push(step) }
  step
}
