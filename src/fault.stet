// The faults that a caller can order for a sensor's replies.
import ./timing { Span }

// What becomes of one reply.
pub type Step = ok | drop | slow(Span)

pub fn Step.added_delay(self) -> Span {
  if self is :slow(span) { span } else { 0 }
}

pub type Steps = List<Step> where it.size <= 16

// The steps that a sensor has left, the next one first.
pub data Script { steps: Steps = [], repeats: Bool = false }

// Returns the step for the reply that's due. With none left, that's the usual reply.
pub fn Script.spend(edit self) -> Step {
  if @steps.is_empty() { return :ok }
  step = @steps.remove(0)
  if @repeats { @steps.push(step) }
  step
}
