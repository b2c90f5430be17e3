// A player's own verdicts, and the notices that tell them what has become of an offer.
import widgets/toasts
import ../../share/board { Board }
import ../../share/terms { Offer }
import ./clues { trade_in, trades_by }
import ./pictures { Named }
import ./swap_views { VerdictBadge }

pub view Verdicts(game: Board) {
  live newest_first = trades_by(game.offers, game.my_seat).reversed()

  <section class="card stack verdicts">
    <h2>"Your verdicts"</h2>
    if @newest_first.is_empty() {
      <p class="muted">"Make a swap, and you'll hear whether it left you better or worse off."</p>
    }
    for trade in @newest_first {
      <div class="verdict">
        <p>
          <Named name={game.objects[trade.given]}/>" → "<Named name={game.objects[trade.received]}/>
        </p>
        <VerdictBadge verdict={trade.verdict}/>
      </div>
    }
  </section>
}

pub view Notices(game: Board) {
  live closed = game.offers.filter(offer => not offer.is_open())
  var announced = copy @closed

  task announce {
    restart on @closed

    for offer in @closed {
      if not @announced.has(offer) and notice(game, offer) is some(text) {
        toasts.show(text, duration: 8s)
      }
    }

    @announced = @closed
  }
}

fn notice(game: Board, offer: Offer) -> Text? {
  if trade_in(offer, game.my_seat) is some(trade) {
    (given, received) = (game.objects[trade.given], game.objects[trade.received])
    return match trade.verdict {
      :better => "Better! {received} is worth more to you than {given}."
      :worse => "Worse. {received} is worth less to you than {given}."
      :equal => "Equal. {received} is worth as much to you as {given}."
    }
  }

  if offer.swap.proposer != game.my_seat { return none }
  wanted = game.objects[offer.swap.wanted]
  match offer.status {
    :refused => "{game.who(offer.swap.responder)} refused your offer for {wanted}."
    :lapsed => "Your offer for {wanted} has lapsed."
    else => none
  }
}
