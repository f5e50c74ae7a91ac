// Aliases that lead to mail's text, from what's entered to the notice.
import ../fixtures { dkim_key, full, new_ip, old_ip }
import ../moving/plan { Plan }
import ./job { Job }
import ./jobs { edits, in_zone, listed, marking, plan_for }
import ./verdict

const senders = `"v=spf1 ip4:192.0.2.1 -all"`
const including = `@ TXT "v=spf1 include:spf.luna.example -all"`

fn switched(made: Plan) -> List<Text> {
  made.steps.filter_map(step => if step.task is :switch(name) { some(name) } else { none })
}

test "an alias of mail's own name stays, if mail's text is there" {
  (alias, text) = each(("spf", Text(senders)), ("k1._domainkey", "\"v=DKIM1; p={dkim_key()}\""))
  made = plan_for(in_zone([
    "@ MX 10 mail",
    including,
    "{alias} CNAME mail",
    "mail A {old_ip}",
    "mail TXT {text}",
  ]))

  expect made.steps.size == 6 and switched(made) == [full("@")]
  expect listed(made).has("{alias} CNAME mail.luna.example.")
  expect verdict.of(:ready(made)).tone == :clear
}

test "if mail needs an alias replaced, the notice says that it loses its text" {
  made = plan_for(in_zone([
    "@ MX 10 mail",
    "mail CNAME @",
    "@ TXT {senders}",
    `shop TXT "v=spf1 include:mail.luna.example -all"`,
  ]))

  expect edits(made, 0) == ["Remove mail CNAME luna.example.", "Add mail A {old_ip}"]
  said = verdict.of(:ready(made))
  expect said.tone == :caught and said.detail.contains("mail.luna.example loses its text")
}

fn with_old_menu(spf: Str) -> Job {
  in_zone([
    "@ MX 10 mx.post.example.",
    spf,
    "spf CNAME oldmenu",
    "oldmenu A {old_ip}",
    "oldmenu TXT {senders}",
  ])
}

test "neither an alias that leads to mail's text nor its target can be retired" {
  made = plan_for(
    marking(with_old_menu(including), each("", "spf", "oldmenu", "spf oldmenu").words().list())
  )
  expect made.steps.size == 7 and switched(made) == [full("@"), full("oldmenu")]
  expect listed(made).has("spf CNAME oldmenu.luna.example.")
    and listed(made).has("oldmenu A {new_ip}")
}

test "an alias and its target can be retired if no SPF text leads there" {
  name = each("spf", "oldmenu")
  expect plan_for(marking(with_old_menu(`@ TXT "v=spf1 -all"`), [name])).move.retired
    == [full(name)]
}
