// Each player's stall, in the order of play, with the two objects that they hold, and then the
// barrow.
import avatar { Avatar }
import ../../share/board { Board }
import ../../share/terms { Swap, barrow_swaps_left, the_barrow }
import ./pictures { Picture }
import ./wording { figure, signed, shape }

// The objects that a player has picked for their next swap.
pub data Picks { given: Size? = none, wanted: Wanted? = none }

// `holder` is who had the object when it was picked, so that an offer can't go to someone else who
// has got it since.
pub data Wanted { object: Size, holder: Size }

// Each pick stops counting if its object changes hands.
fn Picks.still_given(self, game: Board) -> Size? {
  given = try @given
  if game.is_my_turn() and game.holders[given] == game.my_seat { given } else { none }
}

pub fn Picks.still_wanted(self, game: Board) -> Wanted? {
  wanted = try @wanted
  if game.holders[wanted.object] == wanted.holder { wanted } else { none }
}

pub fn Picks.swap(self, game: Board) -> Swap? {
  (given, wanted) = (try @still_given(game), try @still_wanted(game))
  Swap { proposer: game.my_seat, given, responder: wanted.holder, wanted: wanted.object }
}

pub view Stalls(game: Board, edit picks: Picks) {
  <ul class="stalls">
    for seat in game.seats() {
      <li class="stall" class.mine={seat == game.my_seat} class.moving={game.mover == seat}>
        <header>
          <Avatar name={game.players[seat].name}/>
          <h2 data-shape={shape(game, seat)}>{game.who(seat)}</h2>
          <span class="score">"Total " <strong>{figure(game.score(seat))}</strong></span>
        </header>
        for object in game.hand(seat) {
          <Tile game={game} seat={seat} object={object} picks={edit @picks}/>
        }
      </li>
    }
  </ul>
  if game.has_barrow() { <Barrow game={game} picks={edit @picks}/> }
}

view Barrow(game: Board, edit picks: Picks) {
  <div class="stall barrow">
    <header>
      <h2>"The barrow"</h2>
      if game.to_come > 0 { <p class="muted to-come">{still_to_come(game)}</p> }
    </header>
    for object in game.hand(the_barrow) {
      <Tile game={game} seat={the_barrow} object={object} picks={edit @picks}/>
    }
    <p class="swaps-left">
      <span class="muted">"Swaps left"</span>
      for seat in game.seats() {
        <span class="badge">
          <span><bdi>{game.who(seat)}</bdi>": {barrow_swaps_left(game.barrow_swaps, seat)}"</span>
        </span>
      }
    </p>
  </div>
}

fn still_to_come(game: Board) -> Text {
  "{game.to_come.with_noun("object is", "objects are")} to come, from round {game.next_arrival_round()}."
}

// The tag has what the object is worth to whoever holds it, so the barrow's have none.
view Tile(game: Board, seat: Size, object: Size, edit picks: Picks) {
  live is_mine = seat == game.my_seat
  live as_wanted = Wanted { object, holder: seat }
  live is_picked = if @is_mine { @picks.given == object } else { @picks.wanted == @as_wanted }

  fn toggle() {
    if @is_mine {
      @picks.given = if @is_picked { none } else { object }
    } else {
      @picks.wanted = if @is_picked { none } else { @as_wanted }
    }
  }

  <button
    class="plain tile"
    disabled={not game.is_my_turn()}
    aria-pressed={@is_picked and game.is_my_turn()}
    on.click={toggle()}
  >
    <Picture name={game.objects[object]}/>
    <span class="tile-name">{game.objects[object]}</span>
    if seat != the_barrow {
      <span class="value-tag">{figure(game.value(seat, object))}</span>
      if @picks.still_given(game) is some(given) and game.gain(seat, object, given) is some(gain) {
        <small class="lure" class.success={gain > 0} class.danger={gain < 0}>
          "{signed(gain)} for them"
        </small>
      }
    }
  </button>
}
