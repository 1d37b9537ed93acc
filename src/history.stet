// The splices that undo a branch's edits, packed end to end with the latest last.
import ./buttons { Buttons }
import ./movie { Splice }

pub type History { entries: List<Entry> = [], inputs: List<Buttons> = [] }
type Entry { start: u32, count: u32, size: u32 }

pub fn History.new() -> History { History {} }

pub fn History.push(edit self, splice: Splice) {
  @entries.push(Entry {
    start: u32(splice.start),
    count: u32(splice.count),
    size: u32(splice.inputs.size),
  })

  @inputs.extend(splice.inputs)
}

pub fn History.latest(self) -> Splice? {
  entry = try @entries.last()
  Splice { start: entry.start, count: entry.count, inputs: @inputs.last_items(entry.size) }
}

pub fn History.pop(edit self) -> Splice? {
  latest = try @latest()
  @entries.pop()
  @inputs.truncate(@inputs.size - latest.inputs.size)
  latest
}

test "splices come back in reverse" (parts: List<(u32, u32, List<Buttons>)>) {
  splices = parts.map(((start, count, inputs)) => Splice { start, count, inputs })
  var history = History.new()
  for splice in splices { history.push(splice) }
  for splice in reverse splices { expect history.pop() == splice }
  expect history.pop() is none
}
