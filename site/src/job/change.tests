// A change of name servers, from what's entered to the exports.
import ../fixtures { domain, new_ip, old_ip, txt }
import ../moving/mail
import ../writing/instructions
import ../writing/listing
import ./advice
import ./jobs {
  between, edits, fresh_rows, in_zone, listed, obstacle, plan_for, stale_rows, titles,
  with_new_name_servers,
}
import ./survey

const spf = "v=spf1 include:post.example -all"

const additions: List<Text> = [
  "Add @ A {old_ip}",
  "Add www CNAME luna.example.",
  "Add @ MX 10 mx.post.example.",
  "Add @ TXT {spf}",
]

test "the new panel's defaults make way for the old records, and today's steps follow" {
  job = between(stale_rows, fresh_rows)
  (made, staying) = (plan_for(job), plan_for(Job { ..job, changes_name_servers_of: none }))
  expect edits(made, 1)
    == [
      "Remove @ A {new_ip}",
      "Remove www A {new_ip}",
      "Remove @ MX 0 luna.example.",
      "Remove @ TXT v=spf1 a mx ~all",
    ] + additions

  expect titles(made)[3..6] == ["Wait 2 days", "Lower the TTLs to 5 minutes", "Wait 1 hour"]
  expect made.steps.size == 10 and made.steps[4..] == staying.steps
  expect listed(made)
    == ["@ A {new_ip}", "@ MX 10 mx.post.example.", "@ TXT {spf}", "www CNAME luna.example."]
  expect listing.old_zone_file(made) == listing.old_zone_file(staying) and made.before().size == 6
}

expect edits(plan_for(Job { ..between(stale_rows, ""), new_paste: "" }), 1) == additions

test "letter case in a host and the splitting of text don't count, but a TTL and text's case do" {
  (ttl, ending, expected): (Str, Str, List<Text>) = each(
    ("", "-all", []),
    ("86400", "-all", ["Set TTL @ MX 10 mx.post.example."]),
    ("", "-ALL", ["Remove @ TXT v=spf1 include:post.example -ALL", "Add @ TXT {spf}"]),
  )

  rows = """
    WWW CNAME luna.example.
    @ A {old_ip}
    @ {ttl} MX 10 MX.Post.Example.
    @ TXT "v=spf1 include:" "post.example {ending}"
    """
  made = plan_for(between(stale_rows, rows))
  text = instructions.step_text(made, 1)
  expect edits(made, 1) == expected and text.contains("The panels match") == expected.is_empty()
  if not ttl.is_empty() { expect text.contains("(TTL 3600)") }
}

// The reason that each text record which only the new panel has can't be kept, if it can't.
fn refusals(job: Job) -> List<keeping.Refusal?> {
  (survey.of(job).change else panic("the name servers change")).offers.map(offer => offer.refusal)
}

test "a verification code can be kept, but not the new panel's key or its SPF record" {
  (old_key, new_key) = ("Ab+/".repeat(100), "aB+/".repeat(100))
  var job = between(
    "{stale_rows}\ndefault._domainkey TXT \"{old_key[..255]}\" \"{old_key[255..]}\"",
    "{fresh_rows}\ndefault._domainkey TXT \"{new_key}\"\n@ TXT \"fresh-verify=abc\"",
  )

  before = edits(plan_for(job), 1)
  expect before[4..6]
    == ["Remove default._domainkey TXT {new_key}", "Remove @ TXT fresh-verify=abc"]
  expect before[6..] == additions + ["Add default._domainkey TXT {old_key}"]
  expect refusals(job) == [some(:spf), some(:second_key), none]

  // Ticks on the other two, as if from before they were refused, change nothing.
  for record in [
    txt("@", "fresh-verify=abc"),
    txt("@", "v=spf1 a mx ~all"),
    txt("default._domainkey", new_key),
  ] {
    job.set_keeps(record, true)
  }

  made = plan_for(job)
  expect edits(made, 1) == before[..5] + before[6..]
  expect not instructions.as_text(made, 0).contains("fresh-verify")
  expect listed(made).has("@ TXT fresh-verify=abc") and listed(made).size == 6
  expect not listing.old_zone_file(made).contains("fresh-verify")

  job.set_keeps(txt("@", "fresh-verify=abc"), false)
  expect edits(plan_for(job), 1) == before
}

test "SPF with spaces around its = gets no advice, but can't be kept either" {
  (outside, spaced) = ("@ MX 10 mx.post.example.", `@ TXT "v = spf1 a -all"`)
  expect advice.about(plan_for(in_zone([outside, spaced]))) == []
  expect advice.about(plan_for(in_zone([outside, `@ TXT "v=spf1 a -all"`]))).map(a => a.title)
    == ["SPF's “a” will follow luna.example to the new server"]

  [some(refusal)] = refusals(with_new_name_servers(in_zone([outside]), spaced))[..]
    else panic("it's offered, and refused")
  expect refusal.reason().starts_with("It's an SPF record")
}

test "text can't hide a wildcard from www" {
  rows = "{fresh_rows}\n_acme-challenge.www TXT \"x\"\nk2._domainkey TXT \"y\""
  expect refusals(between(stale_rows.replace("www CNAME @", "* A {old_ip}"), rows))[1..]
    == [some(:hides_wildcard("www.luna.example")), none]
  expect refusals(between(stale_rows, rows))[1..] == [none, none]
}

test "a name that has kept text is given an ALIAS, where it would have had a CNAME" {
  var job = between(stale_rows.replace("www CNAME @", "www A {old_ip}"), `www TXT "x"`)
  job.new_server = "sites.fresh.example"
  expect listed(plan_for(job)).has("www CNAME sites.fresh.example.")
  job.set_keeps(txt("www", "x"), true)
  expect listed(plan_for(job))[3..] == ["www ALIAS sites.fresh.example.", "www TXT x"]
}

test "mail that depends on the website is copied as it is, and only seen to after the wait" {
  rows = stale_rows.replace("@ NS", "@ 259200 NS").replace("10 mx.post.example.", "0 @")
  soa = "@ SOA ns1.stale.example. admin.stale.example. 1 7200 900 604800 300"
  var job = between("{rows}\nmail CNAME @\nshop NS ns.shops.example.\n{soa}", fresh_rows)
  made = plan_for(job)
  expect edits(made, 1) == [
    "Remove @ A {new_ip}",
    "Remove www A {new_ip}",
    "Remove @ TXT v=spf1 a mx ~all",
    "Add @ A {old_ip}",
    "Add www CNAME luna.example.",
    "Add @ TXT {spf}",
    "Add mail CNAME luna.example.",
    "Add shop NS ns.shops.example.",
  ]

  expect titles(made)[3..5] == ["Wait 3 days", "Give mail.luna.example a record of its own"]
  for stage in made.stages {
    expect mail.routes(stage, :mailboxes(domain)).map(r => r.destination.text()) == [old_ip]
  }

  job.set_takes_mail(true)
  moved = plan_for(job)
  expect moved.steps[..4] == made.steps[..4]
  expect mail.routes(moved.after(), :mailboxes(domain)).map(r => r.destination.text()) == [new_ip]
}

test "name servers that won't do block the plan" {
  (typed, mistake): (Str, Mistake) = each(
    ("", :blank),
    ("ns1.fresh.example", :only_one),
    ("ns1.fresh.example, NS1.fresh.example.", :only_one),
    ("192.0.2.1, 192.0.2.2", :not_a_host("192.0.2.1")),
    ("ns1.luna.example, ns2.fresh.example", :in_domain("ns1.luna.example")),
    ("ns2.stale.example, ns1.stale.example", :unchanged),
  )

  job = Job { ..between(stale_rows, fresh_rows), name_servers: typed }
  expect obstacle(job) == :bad_name_servers(mistake)
}

test "an unread row is left out of each paste by itself, and step 2 quotes the new panel's" {
  row = "shop A 999.1.1.1"
  var job = between(stale_rows, "{fresh_rows}\n{row}")
  expect obstacle(job) == :needs_mending
    and obstacle(Job { ..job, left_out: [row] }) == :needs_mending
  job.new_left_out = [row]
  expect instructions.step_text(plan_for(job), 1).contains("by hand")
  expect instructions.step_text(plan_for(job), 1).contains("> {row}\n")
  expect not listing.old_zone_file(plan_for(job)).contains(row)

  job.paste += "\n{row}"
  expect obstacle(job) == :needs_mending and obstacle(Job { ..job, left_out: [row] }) is none
}

test "a loop or a conflict in the new panel blocks the plan, but none is made of the two pastes" {
  rows = each("a CNAME b\nb CNAME a", "www CNAME @")
  expect obstacle(between(stale_rows, "{fresh_rows}\n{rows}")) == :needs_mending
  expect obstacle(between("{stale_rows}\na CNAME b", "{fresh_rows}\nb CNAME a")) is none
}

test "a row in dig's form counts in the second paste too" {
  job = Job { ..between(stale_rows, ""), new_paste: "luna.example. 212 IN A {old_ip}" }
  expect titles(plan_for(job)).filter(title => title.starts_with("Wait"))
    == ["Wait 2 days", "Wait 4 hours"]
}

test "when the name servers stay, what was entered for a change makes no difference" {
  var job = between(stale_rows, "{fresh_rows}\n@ TXT \"x\"\n{each("", "x A 9", "a CNAME a")}")
  job.set_keeps(txt("@", "x"), true)
  job.name_servers = each("", "a.example b.example")
  job.set_changes_name_servers(false)
  plain = Job { domain, paste: job.paste, old_server: old_ip, new_server: new_ip }
  expect survey.of(job) == survey.of(plain)
  expect listed(plan_for(job))[..2] == ["@ NS ns1.stale.example.", "@ NS ns2.stale.example."]
}

test "the choice of name servers starts at stay, and belongs to one domain" {
  job = between(stale_rows, fresh_rows)
  expect not Job {}.changes_name_servers() and not Job { domain }.changes_name_servers()
  expect Job { ..job, domain: "https://www.Luna.example/" }.changes_name_servers()
  expect not Job { ..job, domain: "sole.example" }.changes_name_servers()
}
