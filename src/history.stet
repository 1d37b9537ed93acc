// What undoes each of a branch's edits, with the latest last. Splices are packed end to end.
import ./buttons { Buttons }
import ./inputs { Inputs }
import ./movie { Splice }

// A merge is undone by the whole version that it replaced. That stays in runs, where a splice would
// take a byte for each frame.
pub type Undo = splice(Splice) | version(Inputs)

pub type History {
  entries: List<Entry> = [],
  inputs: List<Buttons> = [],
  pub readonly undos: ProofOnly<List<Undo>> = proof_only([]),
}
  claim packs(@entries, @inputs, @undos)

type Entry = splice(start: u32, count: u32, size: u32) | version(Frozen<Inputs>)

pub fn History.new() -> History {
  claim result.undos.is_empty()

  History {}
}

pub fn History.push(edit self, undo: Undo) {
  claim @undos == old @undos + [undo]

  match undo {
    :splice(splice) => {
      @entries.push(:splice(u32(splice.start), u32(splice.count), u32(splice.inputs.size)))
      @inputs.extend(splice.inputs)
    }
    :version(whole) => @entries.push(:version(Frozen.of(whole)))
  }

  @undos = proof_only(@undos + [undo])
}

pub fn History.latest(self) -> Undo? {
  claim result == @undos.last()

  match try @entries.last() {
    :splice(start, count, size) =>
      :splice(Splice { start, count, inputs: @inputs.last_items(size) })
    :version(whole) => :version(whole.value)
  }
}

pub fn History.pop(edit self) -> Undo? {
  claim result == (old @undos).last()
  claim if result is some(undo) { @undos + [undo] == old @undos } else { identical(self, old self) }

  latest = try @latest()
  @entries.pop()
  if latest is :splice(splice) { @inputs.truncate(@inputs.size - splice.inputs.size) }
  @undos = proof_only(@undos[..@undos.size - 1])
  latest
}

spec fn packs(entries: [Entry], inputs: [Buttons], undos: [Undo]) -> Bool {
  undo = undos.last() else return entries.is_empty() and inputs.is_empty()
  entry = entries.last() else return false
  rest = inputs.size - if entry is :splice(_, _, size) { Int(size) } else { 0 }
  rest >= 0
    and stands_for(entry, inputs[rest..], undo)
    and packs(entries[..entries.size - 1], inputs[..rest], undos[..undos.size - 1])
}

spec fn stands_for(entry: Entry, inputs: [Buttons], undo: Undo) -> Bool {
  match entry {
    :splice(start, count, _) => undo is :splice(splice)
      and splice.start == start
      and splice.count == count
      and splice.inputs == inputs
    :version(whole) => undo is :version(same) and same == whole.value
  }
}

test "splices and versions come back in reverse" (parts: List<(u32, u32, List<Buttons>, Bool)>) {
  undos = parts.map(((start, count, inputs, is_whole)) => {
    if is_whole {
      Undo.version(Inputs.of(inputs))
    } else {
      :splice(Splice { start, count, inputs })
    }
  })

  var history = History.new()
  for undo in undos { history.push(undo) }
  for undo in reverse undos { expect history.pop() == undo }
  expect history.pop() is none
}
