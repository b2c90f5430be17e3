// The buttons that make a move. A rival's move can put one under a click that was meant for
// something else, so they all wait for a second after each.
import ../../share/board { Board }

// How far a game has got, leaving out the viewer's own moves. It's none before the deal.
data News { game_id: Text, rivals_moves: Size? }

// What the player has had time to see. It's kept here, and not in a view, because a screen starts
// over if its game has changed when Back returns to it.
var seen: News? = none

// Draw this for as long as a game is on the screen. `board` is none before the deal.
pub view WatchRivals(id: Str, board: Board?) {
  live news = News { game_id: id, rivals_moves: board?.rivals_moves() }

  task take_in {
    restart on @news

    if is_fresh(@news, @seen) {
      _ = await Window.next_frame()  // The second counts from when it's shown.
      await sleep(1s)
    }

    @seen = @news
  }
}

// Nothing has moved in a game that has only just been opened.
fn is_fresh(news: News, last_seen: News?) -> Bool {
  last_seen?.game_id == news.game_id and last_seen != news
}

// One that's waiting isn't `disabled`, which would lose it the keyboard's focus.
pub view MoveButton(game: Board, on.move, children: view(), ...button) {
  live is_waiting = is_fresh(News { game_id: game.id, rivals_moves: game.rivals_moves() }, @seen)

  // A press that begins during the wait may be let go after it.
  var was_pressed_early = false

  <button
    aria-disabled={@is_waiting}
    on.pointerdown={@was_pressed_early = @is_waiting}
    on.click={
      is_by_pointer = event.click_count > 0
      if not (@is_waiting or (is_by_pointer and @was_pressed_early)) { await on.move() }
    }
    ...
  >
    children()
  </button>
}
