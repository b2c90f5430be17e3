// The toasts that tell a player each verdict, and what has become of their offers.
import widgets/toasts
import ../../share/board { Board }
import ./barters { Barter, Trade, barters_in }

// Whatever happened before the game was opened gets no toast.
pub view GameToasts(game: Board) {
  live barters = barters_in(game)
  var announced = copy @barters

  task announce {
    restart on @barters

    for barter in @barters {
      if not @announced.has(barter) and toast_for(game, barter) is some(text) {
        toasts.show(text, duration: 8s)
      }
    }

    @announced = @barters
  }
}

fn toast_for(game: Board, barter: Barter) -> Text? {
  if barter.trade_by(game.my_seat) is some(trade) { return verdict_toast(game, trade) }
  :offer(offer) = barter else return none
  if offer.swap.proposer != game.my_seat { return none }
  wanted = game.objects[offer.swap.wanted]
  match offer.status {
    :refused => "{game.who(offer.swap.responder)} refused your offer for {wanted}."
    :lapsed => "Your offer for {wanted} has lapsed."
    else => none
  }
}

fn verdict_toast(game: Board, trade: Trade) -> Text {
  (given, received) = (game.objects[trade.given], game.objects[trade.received])
  match trade.verdict {
    :better => "Better! {received} is worth more to you than {given}."
    :worse => "Worse. {received} is worth less to you than {given}."
    :equal => "Equal. {received} is worth as much to you as {given}."
  }
}
