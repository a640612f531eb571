// The timing trace: who really sent what, and when. It shows what was inside a garbled burst.
import shared_state { Table, Visitor }
import ./wire { Burst, Event, Fate, Transmission, events_of }

const max_entries = 10_000
const page_size = 1000

// Entries are numbered from 1, in the order in which they started.
pub data Entry { number: Int, transmission: Transmission, fate: Fate }

// The entry has this number, and tells of that event.
pub spec fn Entry.is_number(self, number: Int, events: [Event]) -> Bool {
  @number == number
    and events.get(number - 1) is some(event)
    and event.transmission == @transmission
    and event.fate == @fate
}

// The entries are in a Table, by their numbers, since a proof can't see into a Queue.
pub type Trace {
  entries: Table<Int, Entry> = Table(),
  total: Int = 0,
  pub readonly recorded: ProofOnly<List<Event>> = proof_only([]),
}
  // It keeps the last 10,000 events, and no more.
  claim @total == @recorded.size
  claim every number: Int {
    if max(@total - 10_000, 0) < number <= @total {
      @entries.get(number) is some(entry) and entry.is_number(number, @recorded)
    } else {
      @entries.get(number) is none
    }
  }

pub fn Trace.new() -> Trace { Trace {} }

pub fn Trace.visit_tables(edit self, edit visitor: Visitor) { @entries.visit(edit visitor) }

pub fn Trace.record_all(edit self, bursts: [Burst]) {
  claim @recorded == old @recorded + events_of(bursts)

  for burst in bursts { @record(burst) }
}

// Drops the oldest entries to make room.
fn Trace.record(edit self, burst: Burst) {
  claim @recorded == old @recorded + burst.events()

  for transmission in burst.parts {
    @total += 1
    @entries.put(@total, Entry { number: @total, transmission, fate: burst.fate })
    @entries.remove(@total - max_entries)
    @recorded = proof_only(@recorded + [Event { transmission, fate: burst.fate }])
  }
}

// Returns the first page of the kept entries whose numbers are above `after`.
pub fn Trace.page(self, after: Int) -> List<Entry> {
  spec passed = max(after, max(@recorded.size - 10_000, 0))
  claim result.size == max(min(@recorded.size - passed, 1000), 0)
  claim every i, entry in result { entry.is_number(passed + 1 + i, @recorded) }

  dropped = max(@total - max_entries, 0)
  var page = List<Entry>(), number = max(after, dropped)
  while page.size < page_size and number < @total {
    number += 1
    page.push(@entries.at(number))
  }

  page
}
