// Works out the edit that puts another branch's play of a level in place of the current branch's.
import ./buttons { Buttons }
import ./door { end_of, is_unfinished }
import ./machine { max_frames }
import ./movie { Movie, Name, Refusal, Splice, spliced }
import ./reads { read_in }
import ./replay { is_exact }
import ./search { counts_up }

// The splice replaces every frame from the level's first, and `door` is the level's new door.
pub data Graft { splice: Splice, door: Size }

pub fn Graft.of(into: Movie, level: door.Level, other: Name) -> Graft {
  require into.branches.has(other)
  claim if is_exact() and counts_up() {
    if is_unfinished(into.frames(), level - 1) {
      fails Refusal.unfinished(name, missing) and name == into.current and missing == level - 1
    } else if is_unfinished(into.branches[other].frames(), level) {
      fails Refusal.unfinished(name, missing) and name == other and missing == level
    } else {
      succeeds or fails Refusal.too_long
    }
  }

  claim if is_exact() and counts_up() and succeeds {
    result.splice.fits(into.frames().size)
      and is_graft(
        into.frames(),
        level,
        into.branches[other].frames(),
        spliced(into.frames(), result.splice),
      )
  }

  (ours, theirs) = (into.inputs(), into.branches[other])
  our_start = door.find(ours, level - 1) else fail Refusal.unfinished(into.current, level - 1)
  their_start = door.find(theirs, level - 1) else fail Refusal.unfinished(other, level)
  their_door = door.find(theirs, level, their_start) else fail Refusal.unfinished(other, level)

  // If we haven't finished the level, this is the end of the run, and nothing is read after it.
  our_end = door.play_through(ours, level, our_start)

  start = our_start.frame()
  spec kept = ours.frames().first_items(start)
  proof if is_exact() { reads.plays_alike(ours.frames(), kept, 0, start) }
  var console = copy our_start
  level_reads = reads.between(their_start, theirs, their_door.frame())
  played = reads.lay_out(edit console, level_reads, proof_only(kept))

  // A door always opens on a frame that reads the pad, so that's the level's last read.
  new_door = console.frame()
  later_reads = reads.between(our_end, ours, ours.size)
  later = reads.lay_out(edit console, later_reads, proof_only(kept + played))
  proof if is_exact() {
    reads.gives_both(kept + played, start, level_reads, later, later_reads)
  }

  Graft {
    splice: Splice { start, count: ours.size - start, inputs: played + later },
    door: new_door,
  }
}

// Whether `after` has our frames before the level, and then gives the game what it read in their
// level and what it read after ours.
pub spec fn is_graft(ours: [Buttons], level: Int, theirs: [Buttons], after: [Buttons]) -> Bool {
  if max(ours.size, theirs.size) > max_frames { return false }
  start = end_of(ours, level - 1)
  level_reads = read_in(theirs, end_of(theirs, level - 1), end_of(theirs, level))
  later_reads = read_in(ours, end_of(ours, level), ours.size)
  reads.gives(after, start, level_reads + later_reads) and after[..start] == ours[..start]
}
