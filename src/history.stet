// The splices that undo a branch's edits, packed end to end with the latest last.
import ./buttons { Buttons }
import ./movie { Splice }

pub type History {
  entries: List<Entry> = [],
  inputs: List<Buttons> = [],
  pub readonly splices: ProofOnly<List<Splice>> = proof_only([]),
}
  claim packs(@entries, @inputs, @splices)

type Entry { start: u32, count: u32, size: u32 }

pub fn History.new() -> History {
  claim result.splices.is_empty()

  History {}
}

pub fn History.push(edit self, splice: Splice) {
  claim @splices == old @splices + [splice]

  @entries.push(Entry {
    start: u32(splice.start),
    count: u32(splice.count),
    size: u32(splice.inputs.size),
  })

  @inputs.extend(splice.inputs)
  @splices = proof_only(@splices + [splice])
}

pub fn History.latest(self) -> Splice? {
  claim result == @splices.last()

  entry = try @entries.last()
  Splice { start: entry.start, count: entry.count, inputs: @inputs.last_items(entry.size) }
}

pub fn History.pop(edit self) -> Splice? {
  claim result == (old @splices).last()
  claim if result is some(splice) {
    @splices + [splice] == old @splices
  } else {
    identical(self, old self)
  }

  latest = try @latest()
  @entries.pop()
  @inputs.truncate(@inputs.size - latest.inputs.size)
  @splices = proof_only(@splices[..@splices.size - 1])
  latest
}

spec fn packs(entries: [Entry], inputs: [Buttons], splices: [Splice]) -> Bool {
  splice = splices.last() else return entries.is_empty() and inputs.is_empty()
  entry = entries.last() else return false
  rest = inputs.size - entry.size
  entry.start == splice.start
    and entry.count == splice.count
    and rest >= 0
    and inputs[rest..] == splice.inputs
    and packs(entries[..entries.size - 1], inputs[..rest], splices[..splices.size - 1])
}

test "splices come back in reverse" (parts: List<(u32, u32, List<Buttons>)>) {
  splices = parts.map(((start, count, inputs)) => Splice { start, count, inputs })
  var history = History.new()
  for splice in splices { history.push(splice) }
  for splice in reverse splices { expect history.pop() == splice }
  expect history.pop() is none
}
