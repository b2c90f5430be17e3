// Noting a hunch during a game, and seeing at the end how good it was.
import ../../share/board { Board }
import ../../share/terms { Hunch, right_hunch }
import ../../src/hunches

pub view HunchPicker(game: Board, object: Size) {
  // A pick shows before it's saved, so that the next arrow key goes on from it.
  live unsaved = Server.hunches.note.pending.last_where(
    call => call.args.id == game.id and call.args.object == object
  )

  <select
    class="hunch"
    class.held={game.holders[object] == game.my_seat}
    aria-label="Your hunch about {game.objects[object]}"
    value={@unsaved?.args.hunch else game.hunches[object]}
    on.change={Server.hunches.note(game.id, object, value)}
  >
    for hunch in Hunch.all { <option value={hunch.name}>{hunch.label}</option> }
  </select>
}

pub view HunchMark(game: Board, object: Size) {
  is_right = was_right(game, object) else return

  <small class="hunch-mark" class.success={is_right} class.danger={not is_right}>
    "{if is_right { "✓" } else { "✗" }} {game.hunches[object].name}"
  </small>
}

pub view HunchTally(game: Board) {
  live marks = List.filled_by(game.objects.size, object => was_right(game, object))
  live made = @marks.count(mark => mark is not none)

  if @made > 0 {
    <p>
      "You got {@marks.count(mark => mark == true)} of {@made.with_noun("hunch", "hunches")} right."
    </p>
  }
}

fn was_right(game: Board, object: Size) -> Bool? {
  if game.hunches[object] is :unsure { return none }
  game.hunches[object] == right_hunch(try game.value(game.my_seat, object))
}
