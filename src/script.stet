// Commands that are all known to work. A script prints nothing unless it's saved, so it's first run
// without playing a frame. Then it's run again, and what it prints needn't be held in memory.
import bytes
import ./action { Action, View }
import ./commands
import ./editor { Editor }
import ./movie { Movie }

pub type Script {
  pub readonly start: Movie,
  actions: List<u8> = [],  // They're encoded, which takes a few bytes each.
  pub readonly reports_snapshots: Bool = false,
}

pub fn Script.new(take start: Movie) -> Script { Script { start } }

// `target` has had the commands before this one, and is given this one too.
pub fn Script.add(edit self, edit target: Editor, line: Str) {
  (done, view) = commands.apply(edit target, line)
  if view is :snapshots { @reports_snapshots = true }
  bytes.encode_to(done, edit @actions)
}

pub fn Script.ends_at(self, position: Int) -> Bool { position == @actions.size }

// Reads the action at a position, and moves that on. The first is at 0.
pub fn Script.next(self, edit position: Int) -> Action? {
  if @ends_at(position) { return none }
  bytes.try_decode_at<Action>(@actions, edit position) else panic("an action starts here")
}

pub fn repeat(edit target: Editor, done: Action) -> View {
  action.perform(edit target, done) catch _ { panic("it worked the first time") }
}
