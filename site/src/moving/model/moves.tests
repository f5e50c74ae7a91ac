// Drawn moves that keep the name servers and retire no name, as the model judges them.
import ../../dns/aliases
import ../../fixtures { domain, full }
import ./drawing { random_plan }
import ./name_server {
  borrowing_names, ends, exchangers, is_cname, is_new, is_old, mail_ends, mailbox_names, reached,
  without_priorities,
}
import ./remembering { cached_mail_ends }

const domain_count = 5000

test "mail that stays is never disturbed, at any step" {
  made = random_plan(each(0..domain_count), false)
  zone = made.before()
  for stage in made.stages {
    expect aliases.faults(stage, domain) == []
    for name in mailbox_names(zone) { expect mail_ends(stage, name) == mail_ends(zone, name) }
  }
}

test "mail that moves leaves the old server entirely, and other mail stays" {
  made = random_plan(each(0..domain_count), true)
  for stage in made.stages { expect aliases.faults(stage, domain) == [] }
  for name in mailbox_names(made.before()) {
    expect mail_ends(made.after(), name) == mail_ends(made.before(), name, as_moved: true)
  }
}

test "mail for the mail alias, and for each new host under a wildcard, ends where it did" {
  made = random_plan(each(0..domain_count), each(false, true))
  as_moved = made.move.takes_mail
  for name in borrowing_names(made) {
    was = mail_ends(made.before(), name, as_moved)
    expect without_priorities(mail_ends(made.after(), name)) == without_priorities(was)
    for stage in made.stages {
      now = mail_ends(stage, name, as_moved)
      is_straight = exchangers(stage, name).is_empty()
      expect now == was or (is_straight and without_priorities(now) == without_priorities(was))
    }
  }
}

test "whatever answers for mail, its mail still reaches all that it did" {
  made = random_plan(each(0..domain_count), each(false, true))
  were = reached(made.before(), full("mail"), made.move.takes_mail)
  for stage in made.stages {
    now = reached(stage, full("mail"), made.move.takes_mail)
    expect were.filter(end => not now.has(end)) == []
  }
}

test "each name ends up where it was meant to" {
  made = random_plan(each(0..domain_count), each(false, true))
  for record in made.before().filter(r => r.value.locates() and not r.name.starts_with("_")) {
    (was, now) = (ends(made.before(), record.name), ends(made.after(), record.name))
    expect if made.move.moving.has(record.name) { is_old(was) and is_new(now) } else { now == was }
  }
}

test "no MX record is made to point at a CNAME" {
  made = random_plan(each(0..domain_count), each(false, true))
  for (_, host) in exchangers(made.after(), domain) {
    expect not is_cname(made.after(), host) or is_cname(made.before(), host)
  }
}

test "mail that stays isn't sent astray by what other servers remember" {
  made = random_plan(each(0..domain_count), false)
  for name in mailbox_names(made.before()) {
    for now in 0..made.stages.size {
      expect cached_mail_ends(made, name, name, 0, now) == mail_ends(made.before(), name)
    }
  }
}

test "what's remembered misdirects no mail for the mail alias, or for a new host under a wildcard" {
  made = random_plan(each(0..domain_count), false)
  for name in borrowing_names(made) {
    for now in 0..made.stages.size {
      expect without_priorities(cached_mail_ends(made, name, name, 0, now))
        == without_priorities(mail_ends(made.before(), name))
    }
  }
}

test "mail doesn't move until its mailboxes are ready" {
  made = random_plan(each(0..domain_count), true)
  ready = made.steps.find_where(step => step.task == :prepare_mailboxes) else made.steps.size
  for name in mailbox_names(made.before()) {
    for stage in made.stages[..ready + 1] {
      expect mail_ends(stage, name) == mail_ends(made.before(), name)
    }
  }
}
