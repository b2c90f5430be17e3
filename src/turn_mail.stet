// The mail that tells a player that a slow game is waiting for them. A move only queues it, so the
// move goes through whether or not mail can be sent.
import error
import json { Json }
import smtp
import zone
import server/backend { Tx }
import server/jobs
import server/mail
import server/private_rows
import server/saved_state
import ./mail_settings
import ./market { Market }
import ./state { Game, database }

// A mail is written from this alone. It's queued in a move's Tx, which call_secrecy.stet proves to
// be the same whatever the secrets are.
pub data Notice {
  player_id: Text,
  game_id: Text,
  title: Text,
  is_last_call: Bool,
  deadline: Moment,
}

pub Notice is Json { is_saved = true }

pub data Notices {}

pub Notices is jobs.Queue {
  name = "turn-mail"
  Value = Notice
}

// Call this in the change that begins a turn or the last call.
pub fn queue(edit tx: Tx, id: Str, game: Game, market: Market) {
  if game.pace is not :relaxed { return }
  for seat, player_id in game.players {
    if not is_awaited(market, seat) { continue }
    Notices {}.add(edit tx, player_id, Notice {
      player_id,
      game_id: id,
      title: game.title,
      is_last_call: market.phase() is :last_call,
      deadline: tx.now + game.pace.patience,
    })
  }
}

fn is_awaited(market: Market, seat: Size) -> Bool {
  if market.mover() is some(mover) { return mover == seat }
  market.offers.any(offer => offer.is_open() and offer.swap.responder == seat)
}

// Sends what's queued until the server stops.
pub fn send_queued() { Notices {}.run_calls(database, :one_peer, job => send(job)) }

// If this fails, as it does while mail is down or isn't set up, it's called again later.
fn send(job: jobs.Job<Notice>) {
  // It looks at no game, so it has no secret to give away.
  claim never uses private_rows.read_as
  claim never uses saved_state.Store.state

  notice = job.value
  if Clock.now() >= notice.deadline { return }
  member = database.members().get(notice.player_id) else return
  if member.disabled { return }
  address = smtp.Address.parse_international(member.name)
    else fail jobs.give_up(error.other("a player's address can't be mailed"))

  mailer = mail_settings.mailer()
  (subject, text) = wording(notice, mail_settings.site_url())
  message = smtp.Mail {
    sender: smtp.Mailbox { name: "", address: mailer.sender },
    to: [smtp.Mailbox { name: "", address }],
    subject,
    text,
  }

  jobs.require_sent(mail.try_send_smtp(mailer.relay, job.idempotency_key, message))
}

// Returns the subject and the text. The deadline is spelled out, since a mail may be held up.
fn wording(notice: Notice, site_url: Href) -> (Text, Text) {
  (news, task) = if notice.is_last_call {
    ("It's the last call", "answer the offers that were made to you")
  } else {
    ("It's your turn", "make an offer or pass")
  }

  subject: Text = "{news} in “{one_line(notice.title)}”"
  until = zone.format("%H:%M UTC on %A %-d %B", notice.deadline)
  link: Href = "{site_url}/games/{notice.game_id}"
  (subject, "{subject}.\n\nYou have a day, until {until}, to {task}.\n\n{link}\n")
}

// A title can hold any character, but a mail with a control character in its subject is never sent.
fn one_line(title: Str) -> Text {
  var line = ""
  for char in title.chars {
    line.push_char(if char.is_unsafe_to_print() { ' ' } else { char })
  }

  Text(line.trim())
}
