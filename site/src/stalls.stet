// Each player's stall, in the order of play, with the two objects that they hold, and then the
// barrow.
import avatar { Avatar }
import ../../share/board { Board }
import ../../share/terms { Swap, barrow_swaps_left, the_barrow }
import ./pictures { Picture }
import ./wording { figure, signed, shape }

// The objects that a player has picked for their next swap. The wanted one comes with its holder.
pub data Picks { given: Size? = none, wanted: (Size, Size)? = none }

// A pick stops counting if its object changes hands.
fn Picks.own(self, game: Board) -> Size? {
  given = try @given
  if game.is_my_turn() and game.holders[given] == game.my_seat { given } else { none }
}

// The holder of the object that's wanted.
pub fn Picks.wanted_from(self, game: Board) -> Size? {
  (holder, wanted) = try @wanted
  if game.holders[wanted] == holder { holder } else { none }
}

pub fn Picks.swap(self, game: Board) -> Swap? {
  (responder, (_, wanted)) = (try @wanted_from(game), try @wanted)
  Swap { proposer: game.my_seat, given: try @own(game), responder, wanted }
}

pub view Stalls(game: Board, edit picks: Picks) {
  <ul class="stalls">
    for seat in game.seats() {
      <li class="stall" class.mine={seat == game.my_seat} class.moving={game.mover == seat}>
        <header>
          <Avatar name={game.players[seat].name}/>
          <h2 data-shape={shape(game, seat)}>{game.who(seat)}</h2>
          <span class="score">"Total " <strong>{figure(game.score(seat))}</strong></span>
        </header>
        for object in game.hand(seat) {
          <Tile game={game} seat={seat} object={object} picks={edit @picks}/>
        }
      </li>
    }
  </ul>
  if game.has_barrow() { <Barrow game={game} picks={edit @picks}/> }
}

view Barrow(game: Board, edit picks: Picks) {
  <div class="stall barrow">
    <header>
      <h2>"The barrow"</h2>
      if game.to_come > 0 { <p class="muted to-come">{still_to_come(game)}</p> }
    </header>
    for object in game.hand(the_barrow) {
      <Tile game={game} seat={the_barrow} object={object} picks={edit @picks}/>
    }
    <p class="swaps-left">
      <span class="muted">"Swaps left"</span>
      for seat in game.seats() {
        <span class="badge">
          <span><bdi>{game.who(seat)}</bdi>": {barrow_swaps_left(game.barrow_swaps, seat)}"</span>
        </span>
      }
    </p>
  </div>
}

fn still_to_come(game: Board) -> Text {
  "{game.to_come.with_noun("object is", "objects are")} to come, from round {game.next_arrival_round()}."
}

// The tag has what the object is worth to whoever holds it, so the barrow's have none.
view Tile(game: Board, seat: Size, object: Size, edit picks: Picks) {
  live is_mine = seat == game.my_seat
  live is_picked = if @is_mine { @picks.given == object } else { @picks.wanted == (seat, object) }

  fn toggle() {
    if @is_mine {
      @picks.given = if @is_picked { none } else { object }
    } else {
      @picks.wanted = if @is_picked { none } else { (seat, object) }
    }
  }

  <button
    class="plain tile"
    disabled={not game.is_my_turn()}
    aria-pressed={@is_picked and game.is_my_turn()}
    on.click={toggle()}
  >
    <Picture name={game.objects[object]}/>
    <span class="tile-name">{game.objects[object]}</span>
    if seat != the_barrow {
      <span class="value-tag">{figure(game.value(seat, object))}</span>
      if @picks.own(game) is some(offered) and game.gain(seat, object, offered) is some(gain) {
        <small class="lure" class.success={gain > 0} class.danger={gain < 0}>
          "{signed(gain)} for them"
        </small>
      }
    }
  </button>
}
