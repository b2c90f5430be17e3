// What the server saves, and the rules that it follows. Rows are held in memory, and each change is
// synced to a log on disk before the reply is sent.
part state_rules

import json { Json }
import server/members
import server/private_rows { Private }
import server/saved_state
import server/store
import ../share/setup { ObjectName, Pace, Title, max_objects, max_players }
import ../share/terms { Hunch, Offer, Swap, Value, the_barrow }
import ./market { Market }
import ./roles { Role }

// A form shows the message that follows each `where`.
pub type UserName = Text
  where not it.is_blank() and it.char_count() <= 100, "Enter a name of up to 100 characters."

// `code` is the invitation, and `players` has their user ids. The deal shuffles `players` into
// their seats, and `objects` into their hands and then the barrow, with any that sit out at the
// end.
pub data Game {
  title: Title,
  host_id: Text,
  code: Text,
  pace: Pace,
  objects: List<ObjectName>,
  players: List<Text>,
  wants_barrow: Bool = false,  // Games from before the barrow are read with this default.
} where players.size <= max_players and objects.size <= max_objects

pub data GameIndexes { player: store.Index<Text>, code: store.Index<Text> }

pub GameIndexes is store.Indexes<Text, Game> {
  fn add_keys(edit self, _id: Text, game: Game) {
    // A game is found by its own code, and no other.
    claim every code: Text {
      @code.has(code) == ((old @code).has(code) or code == game.code)
    }

    @code.add_unique(game.code)
    for player_id in game.players { @player.add(player_id) }
  }
}

// A game gets one of these at the deal.
pub data Play { market: Market, turn_began: Moment, rematch_code: Text? = none }

pub fn Play.is_overdue(self, pace: Pace, now: Moment) -> Bool { now >= @turn_began + pace.patience }

// A game that an account started, which may since have been called off.
pub data Start { game_id: Text, at: Moment }

// All that goes into a mail that tells a player that a game is waiting for them. Queued mail is
// saved as this type, so nothing else is called a notice.
pub data Notice { player_id: Text, game_id: Text, title: Text, is_last_call: Bool, began: Moment }

pub Notice is Json { is_saved = true }

pub data NoticeIndexes { due: store.Due }

pub NoticeIndexes is store.Indexes<NoticeKey, Notice> {
  fn add_keys(edit self, _key: NoticeKey, notice: Notice) { @due.add(notice.began) }
}

// The game's id, the turn and the seat.
pub type NoticeKey = (Text, Int, Int)
pub type Outbox = store.Table<NoticeKey, Notice, store.InMemory, NoticeIndexes>

pub type State {
  // By user id. Show these to others, and not email addresses.
  pub names: store.Table<Text, UserName> = store.Table(),
  pub games: store.Table<Text, Game, store.InMemory, GameIndexes> = store.Table(),  // by id
  pub plays: store.Table<Text, Play> = store.Table(),                               // by game id
  // What each object is worth to one player, by game id and user id.
  pub values: store.Table<(Text, Text), Private<List<Value>>> = store.Table(),
  // By game id, user id and object.
  pub hunches: store.Table<(Text, Text, Int), Private<Hunch>> = store.Table(),
  // By user id. Those that no longer count toward the limit go when the user starts another.
  pub starts: store.Table<Text, List<Start>> = store.Table(),
  pub outbox: Outbox = store.Table(),
}

pub State is store.Tables

pub const database = saved_state.Database<State>.new()

// Users sign in with an email address that they've shown is theirs. Their session is in a cookie.
pub const store_options: saved_state.Options = saved_state.Options {
  members: members.Options {
    token_transport: :cookie,
    names: :confirmed_emails,
    // So that an admin who leaves can be removed by another. Any admin can then demote or disable
    // the rest.
    top_role: Role.admin.rank(),
  },
}

pub State is saved_state.Stored {
  keeps_members = true
  keeps_jobs = true
  staff_role = Role.staff.rank()  // The lowest rank for an export that takes `Staff`.

  // This runs after every change, whichever mutation, job or sign-up made it. If a rule is broken,
  // nothing is saved. `proved require` has `stet prove` show that no mutation breaks that one.
  fn rules(before: State, after: State, edit tx: saved_state.Tx) {
    // A new table won't compile until it's listed here. Give it a rule too.
    State { names, games: _, plays: _, values: _, hunches, starts: _, outbox: _ } = after

    only_own_name = names.all_changes(before.names, (member_id, _, _) => member_id == tx.user_id)
    tx.guard_rule(
      "only staff can set someone else's name",
      only_own_name or tx.role >= Role.staff.rank(),
    )

    kept_seating = tx.keeps_rule(
      "nobody is seated by someone else, or unseated except by the host",
      players_seat_themselves(before, after, tx.user_id),
    )
    proved require kept_seating

    kept_seats =
      tx.keeps_rule("the host has a seat, and nobody has two", seats_stay_sound(before, after))
    proved require kept_seats

    only_own_hunches = hunches.all_changes(before.hunches, (key, _, _) => key.1 == tx.user_id)
    kept_hunches = tx.keeps_rule("nobody changes someone else's hunches", only_own_hunches)
    proved require kept_hunches

    hunches_in_time = hunches.all_changes(before.hunches, (key, _, _) => {
      before.plays.get(key.0) is some(play) and play.market.phase() is not :over
    })

    kept_hunches_in_time =
      tx.keeps_rule("hunches only change while a game is being played", hunches_in_time)
    proved require kept_hunches_in_time

    kept_hosts =
      tx.keeps_rule("only the host sets a game up", only_hosts_set_up(before, after, tx.user_id))
    proved require kept_hosts

    kept_limit = tx.keeps_rule(
      "each new game is counted, and its host has no more than 30 that count",
      new_games_are_counted(before, after, tx.now),
    )
    proved require kept_limit

    kept_counts = tx.keeps_rule(
      "a game counts for a full 24 hours",
      starts_count_for_a_day(before, after, tx.now),
    )
    proved require kept_counts

    kept_deals = tx.keeps_rule(
      "the players, objects and values never change after the deal",
      deals_are_final(before, after),
    )
    proved require kept_deals

    kept_turns = tx.keeps_rule(
      "only players move, and nobody loses a turn before their time is up",
      turns_are_respected(before, after, tx.user_id, tx.now),
    )
    proved require kept_turns

    kept_clock = tx.keeps_rule(
      "the clock starts when a turn or the last call does, and at no other time",
      clock_follows_turns(before, after, tx.now),
    )
    proved require kept_clock

    kept_mail = tx.keeps_rule(
      "a player is only mailed as a slow game begins to wait for them",
      mail_follows_turns(before, after),
    )
    proved require kept_mail

    kept_offers = tx.keeps_rule(
      "an offer keeps its terms, and is only closed by someone who may close it",
      offers_are_respected(before, after, tx.user_id, tx.now),
    )
    proved require kept_offers

    kept_swaps = tx.keeps_rule(
      "a swap takes one player's offer and the other's consent, unless it's with the barrow",
      swaps_take_two(before, after, tx.user_id),
    )
    proved require kept_swaps

    kept_barrow = tx.keeps_rule(
      "the barrow only changes by a player's own swap, which uses their turn and one of their three",
      barrow_swaps_are_counted(before, after, tx.user_id),
    )
    proved require kept_barrow

    kept_results = tx.keeps_rule("a finished game never changes", results_are_final(before, after))
    proved require kept_results
  }
}
