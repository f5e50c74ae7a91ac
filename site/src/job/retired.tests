// Retired names, from what's entered to the exports.
import ../fixtures { domain, full, new_ip, old_ip }
import ../moving/plan { Plan }
import ../writing/instructions
import ../writing/listing
import ./advice
import ./job { Job, Mark }
import ./jobs {
  edits, leftover_rows, listed, marking, pasted, plan_for, titles, with_new_name_servers,
}
import ./progress { Tick }
import ./survey
import ./verdict

fn with_rows(more: Str = "") -> Job { pasted([leftover_rows, more]) }

fn said_to_stay(made: Plan) -> Text? {
  advice.about(made)
    .first_where(found => found.title == "Some names stay on the old server")?.detail
}

fn exports(made: Plan) -> Text {
  instructions.as_text(made, 0) + advice.as_text(made) + listing.zone_file(made)
}

const both_removed: List<Text> = ["Remove oldmenu A {old_ip}", "Remove cpanel A {old_ip}"]

test "retired names are only removed, at the end, whether they were ticked or not" {
  chosen = Map.of(["oldmenu", "cpanel"], name => (full(name), each(false, true)))
  made = plan_for(marking(Job { ..with_rows(), chosen }, ["oldmenu", "cpanel"]))
  expect titles(made) == [
    "Lower the TTLs to 5 minutes",
    "Wait 1 hour",
    "Check that the site is ready on {new_ip}",
    "Point luna.example at the new server",
    "Open the website, and send a test email each way",
    "Put the TTLs back",
    "Remove the retired names",
  ]

  expect edits(made, 0) == ["Set TTL @ A {old_ip}"] and edits(made, 5) == ["Set TTL @ A {new_ip}"]
  expect edits(made, 6) == both_removed
  expect listed(made) == ["@ A {new_ip}", "@ MX 10 mx.post.example.", "www CNAME luna.example."]
  expect listing.old_zone_file(made) == listing.old_zone_file(plan_for(with_rows()))
  expect listing.old_zone_file(made).count(" IN ") == 5 and advice.about(made) == []
}

test "retiring a name that was to stay leaves the seven steps ticked" {
  today = plan_for(with_rows())
  var ticks = List<Tick>()
  for index in 0..7 { progress.tick(edit ticks, today, index, Clock.now()) }
  made = plan_for(marking(with_rows(), ["cpanel"]))
  expect today.steps.size == 7 and made.steps.size == 8 and made.steps[..7] == today.steps
  expect progress.done_count(made, ticks) == 7
  expect edits(made, 7) == ["Remove cpanel A {old_ip}"] and listed(made).has("oldmenu A {new_ip}")
}

test "a retired name loses all of its addresses, and keeps its text" {
  job = with_rows("oldmenu AAAA 2001:db8::1\noldmenu TXT \"menu-verify=abc\"")
  made = plan_for(marking(job, ["oldmenu"]))
  expect edits(made, 6) == ["Remove oldmenu A {old_ip}", "Remove oldmenu AAAA 2001:db8::1"]
  expect listed(made).filter(row => row.starts_with("oldmenu")) == ["oldmenu TXT menu-verify=abc"]
  expect said_to_stay(made) == "Before you cancel it, see that nobody uses cpanel.luna.example."
}

test "a retired alias needs no step but the last, though its target moves" {
  job = with_rows("staging CNAME oldmenu")
  made = plan_for(marking(job, ["staging"]))
  expect made.steps.size == 8 and made.steps[..7] == plan_for(job).steps
  expect edits(made, 7) == ["Remove staging CNAME oldmenu.luna.example."]
}

test "an alias of a retired name is switched, cut loose or removed, as was chosen for it" {
  job = marking(with_rows("staging CNAME oldmenu"), ["oldmenu"])
  alias = "Remove staging CNAME oldmenu.luna.example."
  expect edits(plan_for(job), 4) == [alias, "Add staging A {new_ip}"]

  staying = plan_for(Job { ..job, chosen: Map.of(["staging"], name => (full(name), false)) })
  expect edits(staying, 0) == [alias, "Add staging A {old_ip}"]
  expect instructions.step_text(staying, 0).contains("It's an alias of a name that's retired.")
  expect edits(plan_for(marking(job, ["oldmenu", "staging"])), 6)
    == ["Remove oldmenu A {old_ip}", alias]
}

test "a mark counts for nothing on a name that's refused, missing or not on the old server" {
  job = with_rows("ftp CNAME @\nwebmail A {old_ip}\nblog A 192.0.2.5")
  marked = marking(job, [each("@", "www", "ftp", "webmail", "blog", "gone")])
  expect exports(plan_for(marked)) == exports(plan_for(job))
}

test "a mark doesn't carry over, even to a domain that has the same name in it" {
  job = pasted(["A shop.luna.example {old_ip}", "A x.shop.luna.example {old_ip}"])
  mark = Mark { domain: "shop.luna.example", name: "x.shop.luna.example" }
  expect plan_for(Job { ..job, domain: mark.domain, marks: [mark] }).move.retired == [mark.name]
  expect plan_for(Job { ..job, marks: [mark] }).move.retired == []
}

test "after a change of name servers, retired names are copied, and removed from the new panel" {
  made = plan_for(with_new_name_servers(marking(with_rows(), ["oldmenu", "cpanel"])))
  expect edits(made, 1).size == 5 and edits(made, 1).all(line => line.starts_with("Add "))
  expect made.steps.size == 11 and edits(made, 10) == both_removed
  expect instructions.step_text(made, 10).contains("Do this in the new panel.")
}

test "a name server of the domain's can only be retired once the panel no longer names it" {
  job = marking(with_rows("@ NS ns1\nns1 A {old_ip}"), ["ns1"])
  changing = with_new_name_servers(job)
  expect plan_for(job).move.retired == []
  expect plan_for(changing).move.retired == [full("ns1")]
  expect plan_for(Job { ..changing, new_paste: "NS @ ns1.luna.example." }).move.retired == []
}

test "names can be retired when the website has already moved" {
  job = pasted([leftover_rows.replace("@ A {old_ip}", "@ A {new_ip}")])
  made = plan_for(marking(job, ["oldmenu", "cpanel"]))
  expect made.steps.size == 3 and edits(made, 2) == both_removed
  expect verdict.of(:ready(made)).detail.starts_with("No name is switched, and mail arrives")
}

test "SPF's a stands for a retired name, with or without its final dot" {
  spf = "@ TXT \"v=spf1 a:oldmenu.luna.example{each("", ".")} -all\""
  job = jobs.in_zone(["@ MX 10 mx.post.example.", "oldmenu A {old_ip}", spf])
  expect advice.about(plan_for(marking(job, ["oldmenu"]))).map(found => found.title)
    == ["SPF's “a” stands for oldmenu.luna.example, which is retired"]
}
