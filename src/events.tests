// A transcript for other modules' tests, which keeps each event with its time.
pub data Recording { entries: List<(Int, Event)> = [] }

pub Recording is Transcript {
  fn record(edit self, at: Int, event: Event) { @entries.push((at, event)) }
}
