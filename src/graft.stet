// Works out the edit that puts another branch's play of a level in place of the current branch's.
import ./door
import ./movie { Movie, Name, Refusal, Splice }
import ./reads

// The splice replaces every frame from the level's first, and `door` is the level's new door.
pub data Graft { splice: Splice, door: Size }

pub fn Graft.of(into: Movie, level: door.Level, other: Name) -> Graft {
  require into.branches.has(other)

  (ours, theirs) = (into.inputs(), into.branches[other])
  our_start = door.find(ours, level - 1) else fail Refusal.unfinished(into.current, level - 1)
  their_start = door.find(theirs, level - 1) else fail Refusal.unfinished(other, level)
  their_door = door.find(theirs, level, their_start) else fail Refusal.unfinished(other, level)

  // If we haven't finished the level, this is the end of the run, and nothing is read after it.
  our_end = door.play_through(ours, level, our_start)

  start = our_start.frame()
  spec kept = ours.frames()[..start]
  var console = copy our_start
  level_reads = reads.between(their_start, theirs, their_door.frame())
  played = reads.lay_out(edit console, level_reads, proof_only(kept))

  // A door always opens on a frame that reads the pad, so that's the level's last read.
  new_door = console.frame()
  later_reads = reads.between(our_end, ours, ours.size)
  later = reads.lay_out(edit console, later_reads, proof_only(kept + played))
  Graft {
    splice: Splice { start, count: ours.size - start, inputs: played + later },
    door: new_door,
  }
}
