// The timing trace: who really sent what, and when. It shows what was inside a garbled burst.
import shared_state { Queue, Visitor }
import ./wire { Burst, Fate, Transmission }

const max_entries = 10_000
const page_size = 1000

// Entries are numbered from 1, in the order in which they started.
pub data Entry { number: Int, transmission: Transmission, fate: Fate }

pub type Trace { entries: Queue<Entry> = Queue(), total: Int = 0 }

pub fn Trace.new() -> Trace { Trace {} }

pub fn Trace.visit_tables(edit self, edit visitor: Visitor) { @entries.visit(edit visitor) }

// Drops the oldest entries to make room.
pub fn Trace.record(edit self, burst: Burst) {
  for transmission in burst.parts {
    @total += 1
    @entries.push_back(Entry { number: @total, transmission, fate: burst.fate })
    if @entries.size() > max_entries { @entries.pop_front() }
  }
}

// Returns the first page of the kept entries whose numbers are above `after`.
pub fn Trace.page(self, after: Int) -> List<Entry> {
  dropped = @total - @entries.size()
  var page = List<Entry>(), index = max(after, dropped) - dropped
  while page.size < page_size and @entries.get(index) is some(entry) {
    page.push(entry)
    index += 1
  }

  page
}
