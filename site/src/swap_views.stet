// How a swap is shown, whether it's planned, on offer or past.
import ../../share/board { Board }
import ../../share/terms { Swap, Verdict, the_barrow }
import ./barters { trades_by }
import ./clues { foresee }
import ./pictures { Named }
import ./wording { signed }

pub view SwapLine(game: Board, swap: Swap) {
  <p class="swap-line">
    <Named name={game.objects[swap.given]}/>" for "<Named name={game.objects[swap.wanted]}/>
  </p>
}

// What each side stands to gain, as far as the viewer may know.
pub view Gains(game: Board, swap: Swap) {
  <p class="gains">
    <Gain game={game} seat={swap.proposer} given={swap.given} received={swap.wanted}/>
    if swap.responder != the_barrow {
      <Gain game={game} seat={swap.responder} given={swap.wanted} received={swap.given}/>
    }
  </p>
}

view Gain(game: Board, seat: Size, given: Size, received: Size) {
  if game.gain(seat, given, received) is some(gain) {
    <span class="badge" class.success={gain > 0} class.danger={gain < 0}>
      <span><bdi>{game.who(seat)}</bdi>" {signed(gain)}"</span>
    </span>
  } else if foresee(trades_by(game, seat), given, received) is some(verdict) {
    <VerdictBadge verdict={verdict} prefix="You: "/>
  } else {
    <span class="badge unknown">"You ?"</span>
  }
}

pub view VerdictBadge(verdict: Verdict, prefix: Str = "") {
  <span class="badge" class.success={verdict is :better} class.danger={verdict is :worse}>
    "{prefix}{verdict.name}"
  </span>
}
