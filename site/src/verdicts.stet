// A player's own verdicts, newest first.
import ../../share/board { Board }
import ./barters { trades_by }
import ./pictures { Named }
import ./swap_views { VerdictBadge }

pub view Verdicts(game: Board) {
  live newest_first = trades_by(game, game.my_seat).reversed()

  <section class="card stack verdicts">
    <h2>"Your verdicts"</h2>
    if @newest_first.is_empty() {
      <p class="muted">"Make a swap, and you'll hear whether it left you better or worse off."</p>
    }
    for trade in @newest_first {
      <div class="verdict">
        <p>
          <Named name={game.objects[trade.given]}/>" → "<Named name={game.objects[trade.received]}/>
        </p>
        <VerdictBadge verdict={trade.verdict}/>
      </div>
    }
  </section>
}
