// Drawn moves in which aliases lead to mail's text, as the model judges them.
import ../../fixtures { full }
import ../../job/verdict
import ./drawing { random_text_plan }
import ./name_server { text_search }

const text_count = 2500

const text_names = ["_dmarc", "k._domainkey", "other._domainkey", "spf", "mail", "shop", "b.shop"]

test "after every step, mail finds the text that it did, or the notice says which name won't" {
  made = random_text_plan(each(0..text_count), each(false, true))
  (zone, said) = (made.before(), verdict.of(:ready(made)))
  for name in text_names {
    texts = text_search(zone, full(name)).1
    is_lost = made.stages.any(stage => {
      texts.any(text => not text_search(stage, full(name)).1.has(text))
    })

    // The keys that have no records of their own are named together.
    is_other_key = name.ends_with("_domainkey") and not zone.any(r => r.name == full(name))
    shown = full(if is_other_key { "*._domainkey" } else { name })
    expect " {said.headline} {said.detail}".contains(" {shown} loses its text") == is_lost
    expect not is_lost or said.tone == :caught
  }
}

test "an alias on the way to mail's text is only replaced for mail or visitors, and never retired" {
  made = random_text_plan(each(0..text_count), each(false, true))
  zone = made.before()
  for name in text_names {
    (passed, texts) = text_search(zone, full(name))
    if passed.is_empty() or texts.is_empty() { continue }
    for record in passed + texts { expect not made.move.retired.has(record.name) }
    for alias in passed {
      is_for_mail = ["mail", "imap", "mail2"].any(label => alias.name == full(label))
        or zone.any(r => r.value is :mail(..) | :service(..) and r.value.target() == alias.name)
      is_for_visitors = alias.name == full("www") or alias.name.starts_with("*")

      // Adding mail takes it from a wildcard, text and all, so its aliases can't follow that.
      is_parted = made.steps.any(step => step.task == :add_mail_host(full("mail")))
        and alias.value.target() is some(target)
        and ".{target}".ends_with(".{full("mail")}")
      expect is_for_mail
        or is_for_visitors
        or is_parted
        or made.stages.all(stage => stage.has(alias))
    }
  }
}
