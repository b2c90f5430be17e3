// What a player is shown of their games.
import server/backend { User }
import ../share/board { Board, OpenRematch, Player, SittingOut }
import ../share/setup { hand_size }
import ../share/standings { headline }
import ./access
import ./lobby { Lobby, lobby_for, player_name }
import ./state { Game, Play, State }

pub type ShownGame = gathering(Lobby) | dealt(Board)

export query show(user: User, db: State, id: Text) -> ShownGame {
  // A game is shown to each of its players, and to nobody else, whatever their role.
  claim succeeds == (db.games.row(id) is some(game) and game.players.has(user.id))

  // A player sees where each object is once it's in play, how many are to come, every offer with
  // its answer, and every swap with the barrow.
  claim if succeeds and db.plays.row(id) is some(play) {
    result is :dealt(shown)
      and shown.holders == play.market.holders[..play.market.in_play()]
      and shown.to_come == play.market.holders.size - play.market.in_play()
      and shown.offers == play.market.offers
      and shown.barrow_swaps == play.market.barrow_swaps
  }

  // Each seat has its own player's values, apart from the viewer's before the end.
  claim if succeeds and result is :dealt(shown) and db.games.row(id) is some(game) {
    game.players.get(shown.my_seat) == user.id
      and shown.players.size == game.players.size
      and every seat, player_id in game.players {
        if player_id != user.id or db.plays.row(id)?.market.phase() == :over {
          shown.players[seat].values == access.values_in_play(db, id, player_id)
        }
      }
  }

  // Every player is told how many objects the deal left out, and which, once nothing is to come.
  claim if succeeds
      and result is :dealt(shown)
      and db.games.row(id) is some(game)
      and db.plays.row(id) is some(play) {
    left_out = game.objects[play.market.holders.size..].map(name => Text(name))
    shown.sitting_out.count == left_out.size
      and if shown.to_come > 0 {
        shown.sitting_out.names is none
      } else {
        shown.sitting_out.names == left_out
      }
  }

  // Nothing that's listed as sitting out is held by a player, on the barrow or on its way there.
  claim if succeeds
      and result is :dealt(shown)
      and shown.sitting_out.names is some(names)
      and db.games.row(id) is some(game)
      and db.plays.row(id) is some(play)
      and game.objects.all_distinct(it => it) {
    every object, _ in play.market.holders {
      every name in names { name != game.objects[object] }
    }
  }

  if db.plays.has(id) { return :dealt(board_for(db, user, id)) }
  :gathering(lobby_for(db, user, id, access.own_game(db, user, id)))
}

fn board_for(db: State, user: User, id: Str) -> Board {
  access.DealtGame { game, play, seat } = access.dealt_game(db, user, id)
  market = play.market
  in_play = market.in_play()
  Board {
    id,
    title: game.title,
    objects: game.objects[..in_play].map(name => Text(name)),
    players: game.players.map(player_id => Player {
      name: player_name(db, game, player_id),
      values: access.shown_values(db, user, id, player_id),
    }),
    my_seat: seat,
    holders: market.holders[..in_play],
    to_come: market.holders.size - in_play,
    sitting_out: sitting_out_of(game, play),
    phase: market.phase(),
    turn: market.turn,
    mover: market.mover(),
    offers: market.offers,
    barrow_swaps: market.barrow_swaps,
    skipped_turns: market.skipped_turns,
    hunches: List.filled_by(in_play, object => access.own_hunch(db, user, id, object)),
    rematch: rematch_of(db, game, play),
  }
}

fn sitting_out_of(game: Game, play: Play) -> SittingOut {
  picked = play.market.holders.size
  left_out = game.objects[picked..]
  if play.market.in_play() < picked { return SittingOut { count: left_out.size } }
  SittingOut { count: left_out.size, names: left_out.map(name => Text(name)) }
}

fn rematch_of(db: State, game: Game, play: Play) -> OpenRematch? {
  (_, next) = try access.open_rematch(db, play)
  OpenRematch { host: try game.players.find(next.host_id), code: next.code }
}

// Games are listed in this order.
pub type Stage = my_move | their_move | gathering | over

// `objects` are the user's own, or two from the collection before the deal.
pub data ListedGame {
  key id: Text,
  title: Text,
  players: List<Text>,
  objects: List<Text>,
  stage: Stage,
  news: Text,
}

export query mine(user: User, db: State) -> List<ListedGame> {
  // The list has only what `show` would tell the user anyway.
  claim if succeeds {
    every entry in result {
      any id in access.own_game_ids(db, user) {
        show(user, db, id) returns shown and entry == listed(shown)
      }
    }
  }

  access.own_game_ids(db, user)
    .map(id => listed(show(user, db, id)))
    .sorted_by(game => Int(game.stage))
}

fn listed(shown: ShownGame) -> ListedGame {
  match shown {
    :gathering(game) => ListedGame {
      id: game.id,
      title: game.title,
      players: game.guests.map(guest => guest.name),
      objects: game.objects[..hand_size].map(name => Text(name)),
      stage: :gathering,
      news: "Waiting for the deal",
    }
    :dealt(game) => ListedGame {
      id: game.id,
      title: game.title,
      players: game.players.map(player => player.name),
      objects: game.hand(game.my_seat).map(object => game.objects[object]),
      stage: stage_of(game),
      news: if game.phase is :over { headline(game) } else { game.progress() },
    }
  }
}

fn stage_of(game: Board) -> Stage {
  if game.phase is :over {
    :over
  } else if game.is_waiting_for_me() {
    :my_move
  } else {
    :their_move
  }
}
