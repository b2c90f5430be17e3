// The mail that tells a player that a slow game is waiting for them. A move only saves a notice in
// the outbox, so it goes through whether or not mail can be sent. From there the notice goes to a
// queue. A move doesn't add the job itself, since the proofs in call_secrecy.stet can compare the
// rows that two runs save, but not their jobs.
import error
import smtp
import zone
import server/backend { Tx }
import server/jobs
import server/mail
import server/private_rows
import server/saved_state
import ../share/setup { Pace }
import ./mail_settings
import ./market { Market }
import ./state { Game, Notice, NoticeKey, Outbox, Play, database }

// Call this in the change that begins a turn or the last call.
pub fn post(edit outbox: Outbox, id: Str, game: Game, play: Play) {
  // In a slow game, there's a notice for each player who is awaited. Nothing else changes.
  claim every key: NoticeKey {
    if game.pace is :relaxed
        and key.0 == id
        and key.1 == play.market.turn
        and 0 <= key.2 < game.players.size
        and is_awaited(play.market, key.2) {
      outbox.row(key) is some(notice)
        and notice.game_id == id
        and notice.player_id == game.players[key.2]
        and notice.title == game.title
        and notice.is_last_call == (play.market.turn == play.market.seats * 6)
        and notice.began == play.turn_began
    } else {
      outbox.row(key) == (old outbox).row(key)
    }
  }

  if game.pace is not :relaxed { return }
  for seat, player_id in game.players {
    if not is_awaited(play.market, seat) { continue }
    outbox.put((id, play.market.turn, seat), Notice {
      player_id,
      game_id: id,
      title: game.title,
      is_last_call: play.market.phase() is :last_call,
      began: play.turn_began,
    })
  }
}

fn is_awaited(market: Market, seat: Size) -> Bool {
  // That's whoever's turn it is, and after the last turn, whoever has an open offer to answer.
  claim result
    == if market.turn < market.seats * 6 {
      seat == market.turn % market.seats
    } else {
      any offer in market.offers { offer.status is :open and offer.swap.responder == seat }
    }

  if market.mover() is some(mover) { return mover == seat }
  market.offers.any(offer => offer.is_open() and offer.swap.responder == seat)
}

data Mails {}

Mails is jobs.Queue {
  name = "turn-mail"
  Value = Notice
}

// This and `send_queued` run until the server stops.
pub fn empty_outbox() {
  jobs.when_due(
    database,
    db => db.outbox.times(it => it.due),
    (db, tx, key) => queue(edit db.outbox, edit tx, key),
  )
}

fn queue(edit outbox: Outbox, edit tx: Tx, key: NoticeKey) {
  notice = outbox.get(key) else panic("a row that's due is there")
  Mails {}.add(edit tx, notice.player_id, notice)
  outbox.remove(key)
}

// A refusal doesn't reliably say whether it will last, so it's `send` that drops a mail, once its
// day is up. There's one relay, but each player is paced as a peer of their own, since otherwise
// some answers to one player's mail would pause everyone's.
pub fn send_queued() {
  options = jobs.Options { give_up: :not_ever }

  // allow(mass-assignment): A job's JSON is only ever written by `queue`.
  Mails {}.run_calls(database, :peer_per_owner, job => send(job), options)
}

// If this fails, as when mail is down, refused or not set up, it's called again later.
fn send(job: jobs.Job<Notice>) {
  // It looks at no game, so it has no secret to give away.
  claim never uses private_rows.read_as
  claim never uses saved_state.Store.state

  notice = job.value
  if Clock.now() >= deadline(notice) { return }
  member = database.members().get(notice.player_id) else return
  if member.disabled { return }
  address = smtp.Address.parse_international(member.name)
    else fail jobs.give_up(error.other("a player's address can't be mailed"))

  mailer = mail_settings.mailer()
  (subject, text) = wording(notice, mail_settings.site_url())
  message = smtp.Mail {
    sender: smtp.Mailbox { name: "", address: mailer.sender },
    to: [smtp.Mailbox { name: "", address }],
    subject,
    text,
  }

  jobs.require_sent(mail.try_send_smtp(mailer.relay, job.idempotency_key, message))
}

fn deadline(notice: Notice) -> Moment { notice.began + Pace.relaxed.patience }

// Returns the subject and the text. The deadline is spelled out, since a mail may be held up.
fn wording(notice: Notice, site_url: Href) -> (Text, Text) {
  (news, task) = if notice.is_last_call {
    ("It's the last call", "answer the offers that were made to you")
  } else {
    ("It's your turn", "take your turn")
  }

  subject: Text = "{news} in “{one_line(notice.title)}”"
  until = zone.format("%H:%M UTC on %A %-d %B", deadline(notice))
  link: Href = "{site_url}/games/{notice.game_id}"
  (subject, "{subject}.\n\nYou have a day, until {until}, to {task}.\n\n{link}\n")
}

// A title can hold any character, but a mail with a control character in its subject is never sent.
fn one_line(title: Str) -> Text {
  var line = ""
  for char in title.chars {
    line.push_char(if char.is_unsafe_to_print() { ' ' } else { char })
  }

  Text(line.trim())
}
