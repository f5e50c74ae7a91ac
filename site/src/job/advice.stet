// Things that a plan can't settle from the records alone.
import ../dns/lookup
import ../dns/names { Name }
import ../dns/records { Record }
import ../moving/mail
import ../moving/mail_text { is_spf, spf_terms }
import ../moving/move
import ../moving/plan { Plan }
import ../reading/keys
import ./verdict

pub data Advice { title: Text, detail: Text }

pub fn about(plan: Plan) -> List<Advice> {
  [old_hosting(plan), mail_apps(plan), flattening(plan)].filter_map(found => found)
    + left_behind(plan)
    + dropped_addresses(plan)
    + plan.move.retired.flat_map(name => about_retired(name, plan))
    + plan.before().filter_map(record => about_record(record, plan))
}

// The verdict and the advice, to go at the foot of a checklist that leaves the page.
pub fn as_text(plan: Plan) -> Text {
  said = verdict.of(:ready(plan))
  all = [Advice { title: said.headline, detail: said.detail }] + about(plan)
  "\nWorth knowing\n" + all.map(advice => "  * {advice.title}\n    {advice.detail}\n").join("")
}

fn old_hosting(plan: Plan) -> Advice? {
  (after, old_server) = (plan.after(), plan.move.from)
  left = move.host_names(after).filter(name => old_server.is_among(lookup.destination(after, name)))
  if mail.is_delivered_to(old_server, after, plan.move.domain) {
    return Advice {
      title: "Don't cancel the old hosting",
      detail: "Mail is still delivered to {old_server.text()}.",
    }
  }

  if left.is_empty() { return none }
  Advice {
    title: "Some names stay on the old server",
    detail: "Before you cancel it, see that nobody uses {left.join(", ")}.",
  }
}

fn mail_apps(plan: Plan) -> Advice? {
  domain = plan.move.domain
  route = try mail.routes(plan.after(), :mailboxes(domain))
    .first_where(r => plan.move.from.is_among(r.destination))
  name = try plan.move.moving.first_where(moved => moved == domain or moved == "*.{domain}")
  Advice {
    title: "Check the staff's phones",
    detail: "A mail app whose server is set to {name} will follow the website. Set it to {route.host} first, and see that the old host's certificate covers that name.",
  }
}

fn flattening(plan: Plan) -> Advice? {
  added =
    try plan.after().first_where(r => r.value is :address_alias(_) and not plan.before().has(r))
  Advice {
    title: "{added.name} needs an ALIAS record",
    detail: "It can't be a CNAME. Some panels call this ANAME or flattening, and the rest need the server's IP address instead.",
  }
}

fn left_behind(plan: Plan) -> List<Advice> {
  [plan.move.domain, "www.{plan.move.domain}"].filter_map(name => {
    now = lookup.destination(plan.after(), name)
    if now == :host(name) or plan.move.to.is_all_of(now) { return none }
    Advice { title: "{name} isn't moving", detail: "It will still lead to {now.text()}." }
  })
}

fn dropped_addresses(plan: Plan) -> List<Advice> {
  plan.before().filter_map(record => {
    :address(address) = record.value else return none
    is_named = plan.move.from.addresses.has(address) or plan.move.to.addresses.has(address)
    if is_named or not plan.move.moving.has(record.name) { return none }
    Advice {
      title: "{record.name} gives up {address} too",
      detail: "You didn't name that address, but keeping it would leave some visitors on the old site.",
    }
  })
}

fn about_retired(name: Name, plan: Plan) -> List<Advice> {
  var found = List<Advice>()
  now = lookup.destination(plan.after(), name)
  if now != :host(name) {
    found.push(Advice {
      title: "A wildcard will answer for {name}",
      detail: "Once its own records are gone, it will lead to {now.text()}, like any name that isn't listed.",
    })
  }

  if plan.after()
      .any(r => r.value is :text(text) and is_spf(text) and allows(r.name, spf_terms(text), name)) {
    found.push(Advice {
      title: "SPF's “a” stands for {name}, which is retired",
      detail: "The text hasn't been changed. If the old server still sends mail, see that another term covers it, such as mx or ip4.",
    })
  }

  found
}

fn about_record(record: Record, plan: Plan) -> Advice? {
  match record.value {
    :text(text) if keys.is_unfinished(text) => Advice {
      title: "The key at {names.shorten(record.name, plan.move.domain)} looks cut short",
      detail: "It's shorter than its own first bytes say. It's been kept as it was pasted, so copy it again.",
    }
    :text(text) if is_spf(text) => about_spf(record.name, text, plan)
    :mail(_, host) | :alias(host)
      if not record.name.starts_with("_")
        and lookup.is_dead_end(plan.before(), host, plan.move.domain) => Advice {
          title: "{host} has no address in the paste",
          detail: "The {record.value.kind()} record of {record.name} points there, so look for a record that's missing.",
        }
    :other("CAA", _)
      if record == plan.before().first_where(r => r.value.kind() == "CAA") => Advice {
        title: "CAA records limit who may issue certificates",
        detail: "See that they allow the new host's certificate authority.",
      }
    :other("HTTPS", written)
      if written.contains("hint=")
        and (plan.move.moving + plan.move.retired).has(record.name) => Advice {
          title: "The HTTPS record of {record.name} has address hints",
          detail: "Browsers may follow those to the old server, so update or remove them by hand.",
        }
    else => none
  }
}

// Whether the SPF record at `name` lets mail be sent from a host's address.
fn allows(name: Str, terms: [Text], host: Str) -> Bool {
  terms.has("a:{host}") or (host == name and terms.has("a"))
}

// SPF lists the servers that may send mail. Its "a" stands for a name's address, so it moves with
// that name. The text is never changed for the person, so they're told instead.
fn about_spf(name: Str, text: Str, plan: Plan) -> Advice? {
  terms = spf_terms(text)
  moved = plan.move.moving.first_where(host => allows(name, terms, host))
  if moved is some(host) and not plan.move.takes_mail {
    return Advice {
      title: "SPF's “a” will follow {host} to the new server",
      detail: "The text hasn't been changed. If the old server still sends mail, see that another term covers it, such as mx or ip4.",
    }
  }

  listed = try plan.move.from.addresses.first_where(
    old => terms.has("ip4:{old}") or terms.has("ip6:{old}")
  )
  Advice {
    title: "SPF lists the old server, {listed}",
    detail: "The text hasn't been changed. If the new server will send mail, as from a booking form, see that it's covered too.",
  }
}
