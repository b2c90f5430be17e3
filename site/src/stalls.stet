// Each player's stall, in the order of play, with the two objects that they hold.
import avatar { Avatar }
import ../../share/board { Board }
import ./pictures { Picture }
import ./wording { figure, who }

pub view Stalls(game: Board) {
  <ul class="stalls">
    for seat in game.seats() {
      <li class="stall" class.mine={seat == game.my_seat} class.moving={game.mover == seat}>
        <header>
          <Avatar name={game.players[seat].name}/>
          <h2>{who(game, seat)}</h2>
          <span class="score">"Total " <strong>{figure(game.score(seat))}</strong></span>
        </header>
        for object in game.hand(seat) { <Tile game={game} seat={seat} object={object}/> }
      </li>
    }
  </ul>
}

// The price tag has what the object is worth to whoever holds it.
view Tile(game: Board, seat: Size, object: Size) {
  <div class="tile">
    <Picture name={game.objects[object]}/>
    <span class="tile-name">{game.objects[object]}</span>
    <span class="price-tag">{figure(game.value(seat, object))}</span>
  </div>
}
