// What a command does, once its words have been read. Performing it changes the movie and the
// cursor without playing a frame, and leaves a view to be printed.
import bytes { Bytes }
import ./buttons { Buttons }
import ./editor { Editor }
import ./movie { Name, Splice }

pub type Action =
  | look(View)
  | show(Size)
  | goto(Size)
  | change(first: Size, last: Size, added: Buttons, keep: u8)  // Keeps some buttons, and adds some.
  | insert(before: Size, count: Size, held: Buttons)
  | delete(first: Size, last: Size)
  | undo
  | branch(Name)
  | switch(Name)
  | drop(Name)

pub Action is Bytes

pub type View =
  | nothing
  | visit(Size)  // The frame is played, so that there are snapshots near it, but isn't printed.
  | frame(Size)
  | listing(first: Size, last: Size)
  | lag(first: Size, last: Size)
  | no_frames
  | branches
  | snapshots
  | help

pub fn perform(edit target: Editor, action: Action) -> View {
  match action {
    :look(view) => return view
    :show(frame) => {
      target.move_to(frame)
      return :frame(frame)
    }
    :goto(frame) => {
      target.move_to(frame)
      return :visit(frame)
    }
    :change(first, last, added, keep) => {
      var inputs = target.movie.inputs().between(first - 1, last)
      for edit held in inputs { held = Buttons((held & keep) | added) }
      target.apply(Splice { start: first - 1, count: inputs.size, inputs })
    }
    :insert(before, count, held) =>
      target.apply(Splice { start: before - 1, count: 0, inputs: List.filled(count, held) })
    :delete(first, last) =>
      target.apply(Splice { start: first - 1, count: last - first + 1, inputs: [] })
    :undo => if not target.undo() { fail movie.Refusal.nothing_to_undo }
    :branch(name) => target.branch(name)
    :switch(name) => target.switch(name)
    :drop(name) => target.drop(name)
  }

  :nothing
}
