import ../fixtures { old_ip }
import ../moving/mail
import ./examples { Example }
import ./jobs { obstacle }

expect obstacle(each(Example.trattoria, Example.noodles).job()) is none

test "the examples' keys are whole, though they run over two lines" {
  (example, name) =
    each((Example.trattoria, "default._domainkey"), (Example.noodles, "k1._domainkey"))
  job = example.job()
  lines = job.paste.lines()
  at = lines.find_where(line => line.contains(name)) else panic("the example has a key")
  pasted = (lines[at] + lines[at + 1]).replace("\"", "").cut_text(name).1 else panic("it was found")
  key = Record { name: "{name}.{job.domain}", value: :text(pasted.trim().cut('\t').0) }
  expect of(job).old_panel.records.any(record => Record { ..record, ttl: none } == key)
}

test "each missing or mistaken field is an obstacle" {
  job = Example.trattoria.job()
  expect obstacle(Job {}) == :no_paste
  expect obstacle(Job { ..job, domain: "luna" }) == :no_domain
  expect obstacle(Job { ..job, paste: "Type,Name,Value" }) == :no_records
  expect obstacle(Job { ..job, old_server: "" }) == :no_old_server
  expect obstacle(Job { ..job, old_server: "203.0.113.11" }) == :nothing_there
  expect obstacle(Job { ..job, new_server: "198.51" }) == :no_new_server
  expect obstacle(Job { ..job, new_server: "198.51.100.7 203.0.113.10" }) == :same_server
  expect obstacle(Job { ..job, paste: "A mail 203.0.113.10" }) == :nothing_chosen
}

test "a row that wasn't read blocks the plan until it's left out" {
  job = Job { ..Example.trattoria.job(), paste: "My records\nA @ 203.0.113.10" }
  expect obstacle(job) == :needs_mending
  expect obstacle(Job { ..job, left_out: ["My records"] }) is none
}

test "a loop or a conflict blocks the plan" {
  job = Example.trattoria.job()
  extra = each("CNAME a b\nCNAME b a", "TXT www x=1", "CNAME @ host.example")
  expect obstacle(Job { ..job, paste: job.paste + extra }) == :needs_mending
}

test "the choice to move mail belongs to one domain" {
  var job = Example.trattoria.job()
  job.set_takes_mail(true)
  expect job.takes_mail()
  job.domain = "noodlebar.example"
  expect not job.takes_mail()
}

test "a domain that's typed as the website's www address still has its mail protected" {
  job = Job { ..Example.trattoria.job(), domain: "https://www.trattorialuna.example/" }
  :ready(made) = of(job).outcome else panic("there's a plan")
  expect made.steps.any(step => step.task is :point_mail(..))
}

test "however the website's address is written, the survey is the one for its domain" {
  var plain = each(Example.trattoria, Example.noodles).job()
  (scheme, www, end) =
    (each("", "http://", " HTTPS://"), each("", "www.", "WWW."), each("", ".", "/", "/menu?day=1 "))
  var written = Job { ..plain, domain: "{scheme}{www}{plain.domain}{end}" }
  takes_mail = each(false, true)
  plain.set_takes_mail(takes_mail)
  written.set_takes_mail(takes_mail)
  expect of(written).domain == plain.domain and of(written).outcome == of(plain).outcome
}

fn with_mail_host(target: Str) -> Job {
  jobs.pasted(["@ 3600 IN A {old_ip}", "@ 3600 IN MX 10 {target}", "in.eu 3600 IN CNAME @"])
}

test "a target that could be a pasted short name or an outside host blocks the plan" {
  expect of(with_mail_host("in.eu")).old_panel.unread.map(unread => unread.row.first_line) == [2]
  expect obstacle(with_mail_host("in.eu")) == :needs_mending
}

test "a mail host with a dot in its short name stays at the old server, if it's written in full" {
  for stage in jobs.plan_for(with_mail_host("in.eu.luna.example.")).stages {
    expect mail.routes(stage, :mailboxes("luna.example")).map(r => r.destination.text()) == [old_ip]
  }
}
