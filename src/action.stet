// What a command does, once its words have been read. Performing it changes the movie and the
// cursor without playing a frame, and leaves a view to be printed.
import ./editor { Editor }
import ./graft { Graft }
import ./movie { Name, Splice }

pub type Action =
  | look(View)
  | show(Size)
  | goto(Size)
  | splice(Splice)
  | graft(Graft)
  | undo
  | branch(Name)
  | switch(Name)
  | drop(Name)
  | restore(Name)

pub type View =
  | nothing
  | visit(Size)  // The frame is played, so that there are snapshots near it, but isn't printed.
  | frame(Size)
  | listing(first: Size, last: Size)
  | lag(first: Size, last: Size)
  | no_frames
  | branches
  | splits
  | comparison(Name)
  | snapshots
  | help

pub fn perform(edit target: Editor, action: Action) -> View {
  match action {
    :look(view) => return view
    :show(frame) => {
      target.move_to(frame)
      return :frame(frame)
    }
    :goto(frame) => {
      target.move_to(frame)
      return :visit(frame)
    }
    :splice(splice) => target.apply(splice)
    :graft(graft) => {
      target.apply(graft.splice)
      target.move_to(graft.door)
    }
    :undo => if not target.undo() { fail movie.Refusal.nothing_to_undo }
    :branch(name) => target.branch(name)
    :switch(name) => target.switch(name)
    :drop(name) => target.drop(name)
    :restore(name) => target.restore(name)
  }

  :nothing
}
