import ../fixtures { old_ip }
import ./job { Job }
import ./jobs { in_zone, pasted, plan_for }

fn notice(job: Job) -> (Tone, Text) {
  said = of(:ready(plan_for(job)))
  (said.tone, "{said.headline} {said.detail}")
}

test "an outside mail host is named, to be checked" {
  job = pasted(["@ 3600 IN A {old_ip}", "@ 3600 IN MX 10 in.eu.", "in.eu 3600 IN CNAME @"])
  expect notice(job).1
    .contains("Mail goes outside the domain, to in.eu. Check that it's the mail provider.")
}

test "an MX record that lacks its final dot doesn't get a green notice" {
  (tone, text) = notice(in_zone(["@ IN MX 0 luna.example"]))
  expect tone == :caught and text.contains("luna.example.luna.example has no address in the paste")
}
