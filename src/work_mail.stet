// Mails a part's holder and its asker whenever someone else adds to its history. A mail has the
// part's title and a link, and never a brief, a result or a comment.
import json { Json }
import smtp
import server/backend { Tx }
import server/jobs
import server/mail
import ../share/days
import ./account
import ./chains { Place }
import ./mail_settings
import ./state { database, Event, State }

data Notice { recipient_id: Text, chain_id: Text, number: Size, news: Text }
Notice is Json { is_saved = true }

data Notices {}

Notices is jobs.Queue {
  name = "notices"
  Value = Notice
}

pub fn queue(db: State, edit tx: Tx, place: Place, event: Event) {
  chain = db.chains.get(place.chain_id) else panic("a chain is saved before its history")
  part = chain.parts[place.number]
  news = headline(account.name_of(db, tx.user_id), event, part.title)
  for recipient_id in [part.holder_id[..], chain.asker_id(place.number)] {
    if recipient_id == tx.user_id { continue }
    Notices {}.add(edit tx, recipient_id, Notice {
      recipient_id,
      chain_id: place.chain_id,
      number: place.number,
      news,
    })
  }
}

fn headline(author: Str, event: Event, title: Str) -> Text {
  sentence: Text = match event {
    :handed_down => "{author} handed you “{title}”"
    :reworded => "{author} reworded “{title}”"
    :commented => "{author} commented on “{title}”"
    :submitted => "{author} submitted “{title}” for your review"
    :accepted => "{author} accepted “{title}”"
    :returned => "{author} returned “{title}”"
    :taken_back => "{author} took back “{title}”"
    :rescheduled(_, to) => "{author} moved the deadline of “{title}” to {days.label_with_year(to)}"
    :moved_meanwhile(_, to) =>
      "The deadline of “{title}” has moved to {days.label_with_year(to)} since you submitted it"
  }

  // A subject can't have a line break, and a caller could put one in a title.
  sentence.words().list().map(word => Text(word)).join(" ")
}

// Sends the queued mail until the server stops.
pub fn send_queued() { Notices {}.run_calls(database, :one_peer, job => send(job)) }

// If this fails, it's called again later. The work goes on without mail if that isn't set up.
fn send(job: jobs.Job<Notice>) {
  (mailer, site_url) = (mail_settings.mailer(), mail_settings.site_url()) catch _ { return }
  notice = job.value
  member = database.members().get(notice.recipient_id) else return
  if member.disabled { return }

  address = smtp.Address.parse_international(member.name) else return
  link: Href = "{site_url}/work/{notice.chain_id}/{notice.number}"
  message = smtp.Mail {
    sender: smtp.Mailbox { name: "Passed Down the Line", address: mailer.sender },
    to: [smtp.Mailbox { name: "", address }],
    subject: notice.news,
    text: "{notice.news}.\n\n{link}\n",
  }

  with mail.Transport = mailer.relay {
    jobs.require_sent(mail.try_send(job.idempotency_key, message))
  }
}
