import ../fixtures { new_ip, old_ip }
import ./job { Job }
import ./jobs { between, fresh_rows, in_zone, pasted, plan_for, stale_rows, with_new_name_servers }

fn notice(job: Job) -> (Tone, Text) {
  said = of(:ready(plan_for(job)))
  (said.tone, "{said.headline} {said.detail}")
}

test "an outside mail host is named, to be checked" {
  job = pasted(["@ 3600 IN A {old_ip}", "@ 3600 IN MX 10 in.eu.", "in.eu 3600 IN CNAME @"])
  expect notice(job).1
    .contains("Mail goes outside the domain, to in.eu. Check that it's the mail provider.")
}

test "an MX record that lacks its final dot doesn't get a green notice" {
  (tone, text) = notice(in_zone(["@ IN MX 0 luna.example"]))
  expect tone == :caught and text.contains("luna.example.luna.example has no address in the paste")
}

// What an MX record may point at, with the outside host where it ends, and whether it's a dead end.
const hosts = [
  ("@", "", false),
  ("box", "", false),
  ("x.wild", "", false),
  (".", "", false),
  ("a.post.example.", "a.post.example", false),
  ("notluna.example.", "notluna.example", false),
  ("relay", "b.post.example", false),
  ("gone", "", true),
  ("broken", "", true),
]

fn with_hosts(rows: [Str], takes_mail: Bool) -> Job {
  var job = in_zone([
    "box A 192.0.2.9\n*.wild A 192.0.2.9\nrelay CNAME b.post.example.\nbroken CNAME nothing",
    rows.join("\n"),
  ])

  job.set_takes_mail(takes_mail)
  job
}

test "whatever else it says, the notice names the domain's first outside host, and no other" {
  (backup, first) = (hosts[each(0..hosts.size)], hosts[each(0..hosts.size)])
  rows = ["@ MX 20 {backup.0}", "@ MX 5 {first.0}", "news MX 0 lists.example."]
  text = notice(with_hosts(rows.map(row => row[..]), each(false, true))).1
  expected = if first.1.is_empty() { backup.1 } else { first.1 }
  named = text.cut_text("outside the domain, to ").1?.cut_text(". Check that").0 else ""
  expect named == expected
}

test "whatever else it says, the notice names each MX record's host that has no address" {
  (one, other) = (hosts[each(0..hosts.size)], hosts[each(0..hosts.size)])
  (owner, takes_mail) = (each("@", "news"), each(false, true))
  (tone, text) = notice(with_hosts(["{owner} MX 5 {one.0}", "shop MX 5 {other.0}"], takes_mail))
  for (host, _, is_dead_end) in [one, other] {
    expect text.contains("{host}.luna.example has no address in the paste") == is_dead_end
    if is_dead_end { expect tone == :caught }
  }
}

test "the notice says where the new panel would send mail, and keeps its other warnings" {
  var job = between(stale_rows, fresh_rows)
  job.set_takes_mail(each(false, true))
  (tone, text) = notice(job)
  expect tone == :caught and text.starts_with("The new panel would send mail to {new_ip}.")
  expect text.contains("Mail goes outside the domain, to mx.post.example.")
  expect text.contains("so it stays where it is") == job.takes_mail()
}

test "the notice is only green if the new panel's mail reaches just what the old one's does" {
  current = "@ A {old_ip}\nbox A 192.0.2.8\nbox A 192.0.2.9\n@ MX 5 box\n@ MX 10 mx.post.example."
  outside = "@ MX 10 MX.post.example."
  (rows, expected): (Text, Str) = each(
    (current, ""),
    ("a A 192.0.2.9\nb A 192.0.2.8\n@ MX 20 a\n@ MX 30 b\n@ MX 40 gone\n{outside}", ""),
    ("{current}\nnews MX 0 lists.example.", ""),
    (outside, "would send mail to mx.post.example."),
    ("{current}\n@ MX 0 in.example.", "to 192.0.2.8, 192.0.2.9, mx.post.example, in.example."),
    ("@ A {new_ip}", "would send mail to {new_ip}."),
    ("", "has nowhere to send mail."),
    ("@ A {new_ip}\n@ MX 0 .", "has nowhere to send mail."),
    ("@ MX 5 box", "has nowhere to send mail."),
  )

  (tone, text) = notice(between(current, rows))
  expect (tone == :clear) == expected.is_empty() and text.contains(expected)
  expect text.contains("The new panel") != expected.is_empty()
}

test "a warning that the old panel already had stays first, and whole" {
  job = between("@ A {old_ip}\n{each("", "@ MX 0 @", "@ MX 0 gone")}", fresh_rows)
  today = notice(Job { ..job, changes_name_servers_of: none })
  expect notice(job).0 == :caught and notice(job).1.starts_with(today.1)
  expect notice(job).1.contains("The new panel would send mail to {new_ip}.")
}

test "the new panel's left-out rows are counted apart from the old one's" {
  job = Job { ..between(stale_rows, "{stale_rows}\nx A 9"), new_left_out: ["x A 9"] }
  expect notice(job).1
    .ends_with("provider. 1 row of the new panel is left out, to be deleted by hand.")
}

const with_lost_backup = "@ MX 10 mx.post.example.\n@ MX 20 gone"

test "a mail host with no address takes all of a green notice's place, even if mail is to move" {
  var job = in_zone([with_lost_backup])
  job.set_takes_mail(true)
  expect of(:ready(plan_for(job))) == Verdict {
    tone: :caught,
    headline: "gone.luna.example has no address in the paste.",
    detail: "An MX record sends mail there, so look for a missing record or final dot. Mail goes outside the domain, to mx.post.example. Check that it's the mail provider.",
  }
}

test "the notice gives its warnings in order, then the outside host, then what's left out" {
  job = with_new_name_servers(in_zone([with_lost_backup, "shop A 999.1.1.1"]), "a A 9\nb A 9")
  made = plan_for(Job { ..job, left_out: ["shop A 999.1.1.1"], new_left_out: ["a A 9", "b A 9"] })
  expect of(:ready(made)) == Verdict {
    tone: :caught,
    headline: "gone.luna.example has no address in the paste.",
    detail: [
      "An MX record sends mail there, so look for a missing record or final dot.",
      "The new panel has nowhere to send mail.",
      "It should go to mx.post.example, as it does today.",
      "Step 2 sees to that, so don't change the name servers before then.",
      "Mail goes outside the domain, to mx.post.example.",
      "Check that it's the mail provider.",
      "1 row is left out, and the plan doesn't protect it.",
      "2 rows of the new panel are left out, to be deleted by hand.",
    ].join(" "),
  }
}
