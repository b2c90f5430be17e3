// What each rule in `State.rules` tests. They don't use the mutations' own checks, so that one slip
// can't be in both.
part of state

inline fn only_hosts_set_up(before: State, after: State, user_id: Str) -> Bool {
  after.games.all_changes(before.games, (_, old_game, new_game) => match (old_game, new_game) {
    (some(was), some(now)) => was.host_id == now.host_id
      and (was.host_id == user_id or now == Game { ..was, players: now.players })
    (some(game), none) | (none, some(game)) => game.host_id == user_id
    (none, none) => true
  })
}

inline fn players_seat_themselves(before: State, after: State, user_id: Str) -> Bool {
  after.games.all_changes(before.games, (_, old_game, new_game) => {
    game = new_game else return true
    was = old_game else return game.players.all(id => id == user_id)
    game.players.all(id => id == user_id or was.players.has(id))
      and (was.host_id == user_id or was.players.all(id => id == user_id or game.players.has(id)))
  })
}

inline fn seats_stay_sound(before: State, after: State) -> Bool {
  after.games.all_changes(before.games, (_, old_game, new_game) => {
    game = new_game else return true
    has_sound_seats(game) or (old_game is some(was) and not has_sound_seats(was))
  })
}

inline fn has_sound_seats(game: Game) -> Bool {
  game.players.has(game.host_id) and every seat, id in game.players {
    every earlier in 0..seat { game.players[earlier] != id }
  }
}

inline fn new_games_are_counted(before: State, after: State, time: Moment) -> Bool {
  after.games.all_changes(before.games, (id, old_game, new_game) => {
    (none, some(game)) = (old_game, new_game) else return true
    starts = after.starts.get(game.host_id) else return false
    starts.size <= 30 and starts.any(start => start.game_id == id and start.at == time)
  })
}

inline fn starts_count_for_a_day(before: State, after: State, time: Moment) -> Bool {
  after.starts.all_changes(before.starts, (_, old_starts, new_starts) => {
    was = old_starts else return true
    was.all(start => time >= start.at + 24h or (new_starts is some(kept) and kept.has(start)))
  })
}

inline fn deals_are_final(before: State, after: State) -> Bool {
  after.games.all_changes(before.games, (id, was, _) => was is none or not before.plays.has(id))
    and after.values.all_changes(before.values, (key, _, _) => not before.plays.has(key.0))
    and after.plays.all_changes(before.plays, (_, _, new_play) => new_play is not none)
}

inline fn results_are_final(before: State, after: State) -> Bool {
  after.plays.all_changes(before.plays, (_, old_play, new_play) => {
    was = old_play else return true
    was.market.phase() is not :over or new_play?.market == was.market
  })
}

inline fn turns_are_respected(before: State, after: State, user_id: Str, time: Moment) -> Bool {
  after.plays.all_changes(before.plays, (id, old_play, new_play) => {
    game = before.games.get(id) else return false
    (some(was), some(now)) = (old_play, new_play) else return game.host_id == user_id
    seat = game.players.find(user_id) else return false
    now.market.turn == was.market.turn
      or (now.market.turn - 1 == was.market.turn
        and (seat == was.market.turn % was.market.seats or is_time_up(game, was, time)))
  })
}

inline fn is_time_up(game: Game, play: Play, time: Moment) -> Bool {
  match game.pace {
    :live => time >= play.turn_began + 2m
    :relaxed => time >= play.turn_began + 24h
  }
}

// Otherwise a move could leave the next player short of time, or buy its own player more.
inline fn clock_follows_turns(before: State, after: State, time: Moment) -> Bool {
  after.plays.all_changes(before.plays, (_, old_play, new_play) => {
    now = new_play else return true
    if old_play is some(was) and was.market.turn == now.market.turn {
      now.turn_began == was.turn_began
    } else {
      now.turn_began == time
    }
  })
}

inline fn mail_follows_turns(before: State, after: State) -> Bool {
  after.outbox.all_changes(before.outbox, (key, _, new_notice) => {
    notice = new_notice else return true
    (id, turn, seat) = key
    (some(game), some(play)) = (after.games.get(id), after.plays.get(id)) else return false
    is_awaited = if turn < play.market.seats * 6 {
      seat == turn % play.market.seats
    } else {
      play.market.offers.any(offer => offer.status is :open and offer.swap.responder == seat)
    }

    game.pace is :relaxed
      and turn == play.market.turn
      and before.plays.get(id)?.market.turn != turn
      and is_awaited
      and game.players.get(seat) == notice.player_id
      and notice.game_id == id
  })
}

// The last call lasts while an offer is open, so this also keeps it from being cut short.
inline fn offers_are_respected(before: State, after: State, user_id: Str, time: Moment) -> Bool {
  after.plays.all_changes(before.plays, (id, old_play, new_play) => {
    (some(was), some(now)) = (old_play, new_play) else return true
    game = before.games.get(id) else return false
    seat = game.players.find(user_id) else return false
    every at, offer in was.market.offers {
      Swap { proposer, given, responder, wanted } = offer.swap
      holders = (now.market.holders.get(given), now.market.holders.get(wanted))
      now.market.offers.get(at) is some(kept)
        and kept.swap == offer.swap
        and kept.turn == offer.turn
        and (kept.status == offer.status
          or (offer.status is :open and match kept.status {
            :open => true
            :accepted(_) => seat == responder and holders.0 == responder and holders.1 == proposer
            :refused => seat == responder
            :withdrawn => seat == proposer
            :lapsed => holders.0 != proposer or holders.1 != responder
            :expired => was.market.turn == was.market.seats * 6 and is_time_up(game, was, time)
          }))
    }
  })
}

// A new offer has to be the user's own, and uses their turn. An object only moves by an offer that
// was made to them, or by a swap with the barrow, which the next rule is about.
inline fn swaps_take_two(before: State, after: State, user_id: Str) -> Bool {
  after.plays.all_changes(before.plays, (id, old_play, new_play) => {
    (some(was), some(now)) = (old_play, new_play) else return true
    game = before.games.get(id) else return false
    seat = game.players.find(user_id) else return false
    is_own_offer = now.market.offers.size == was.market.offers.size
      or (now.market.offers.size == was.market.offers.size + 1
        and now.market.offers[was.market.offers.size] is Offer { turn, swap, status: :open }
        and swap.proposer == seat
        and turn == was.market.turn
        and turn < now.market.turn)
    is_agreed = now.market.holders == was.market.holders or was.market.offers.any(offer => {
      offer.status is :open
        and offer.swap.responder == seat
        and now.market.holders.get(offer.swap.given) == seat
    })

    is_own_offer and (is_agreed or now.market.barrow_swaps.size > was.market.barrow_swaps.size)
  })
}

inline fn barrow_swaps_are_counted(before: State, after: State, user_id: Str) -> Bool {
  after.plays.all_changes(before.plays, (id, old_play, new_play) => {
    (some(Play { market: was, .. }), some(Play { market: now, .. })) =
      (old_play, new_play) else return true
    if now.holders.size != was.holders.size { return false }
    made = now.barrow_swaps.get(was.barrow_swaps.size)
      else return now.barrow_swaps == was.barrow_swaps and every object, holder in was.holders {
        (holder == the_barrow) == (now.holders[object] == the_barrow)
      }

    game = before.games.get(id) else return false
    seat = game.players.find(user_id) else return false
    now.barrow_swaps == was.barrow_swaps + [made]
      and made.seat == seat
      and was.barrow_swaps.count(earlier => earlier.seat == seat) < 3
      and seat == was.turn % was.seats
      and now.turn > was.turn
      and was.holders.get(made.given) == seat
      and was.holders.get(made.taken) == the_barrow
      and now.holders[made.given] == the_barrow
      and now.holders[made.taken] == seat
      and every object, holder in was.holders {
        object == made.given or object == made.taken or now.holders[object] == holder
      }
  })
}
