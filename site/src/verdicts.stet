// A player's own verdicts, and the notices that tell them those and what has become of an offer.
import widgets/toasts
import ../../share/board { Board }
import ../../share/terms { Offer }
import ./clues { Trade, barrow_trades_by, trade_in, trades_by }
import ./pictures { Named }
import ./swap_views { VerdictBadge }

pub view Verdicts(game: Board) {
  live newest_first = trades_by(game.offers, game.barrow_swaps, game.my_seat).reversed()

  <section class="card stack verdicts">
    <h2>"Your verdicts"</h2>
    if @newest_first.is_empty() {
      <p class="muted">"Make a swap, and you'll hear whether it left you better or worse off."</p>
    }
    for trade in @newest_first {
      <div class="verdict">
        <p>
          <Named name={game.objects[trade.given]}/>" → "<Named name={game.objects[trade.received]}/>
        </p>
        <VerdictBadge verdict={trade.verdict}/>
      </div>
    }
  </section>
}

pub view Notices(game: Board) {
  live closed = game.offers.filter(offer => not offer.is_open())
  var announced = copy @closed

  task announce {
    restart on @closed

    for offer in @closed {
      if not @announced.has(offer) and notice(game, offer) is some(text) {
        toasts.show(text, duration: 8s)
      }
    }

    @announced = @closed
  }

  live barrow_trades = barrow_trades_by(game.barrow_swaps, game.my_seat)
  var announced_trades = copy @barrow_trades

  task announce_barrow_trades {
    restart on @barrow_trades

    for trade in @barrow_trades {
      if not @announced_trades.has(trade) { toasts.show(verdict_notice(game, trade), duration: 8s) }
    }

    @announced_trades = @barrow_trades
  }
}

fn notice(game: Board, offer: Offer) -> Text? {
  if trade_in(offer, game.my_seat) is some(trade) { return verdict_notice(game, trade) }
  if offer.swap.proposer != game.my_seat { return none }
  wanted = game.objects[offer.swap.wanted]
  match offer.status {
    :refused => "{game.who(offer.swap.responder)} refused your offer for {wanted}."
    :lapsed => "Your offer for {wanted} has lapsed."
    else => none
  }
}

fn verdict_notice(game: Board, trade: Trade) -> Text {
  (given, received) = (game.objects[trade.given], game.objects[trade.received])
  match trade.verdict {
    :better => "Better! {received} is worth more to you than {given}."
    :worse => "Worse. {received} is worth less to you than {given}."
    :equal => "Equal. {received} is worth as much to you as {given}."
  }
}
