// An SRV record's three numbers may be in any order, if they have labels or columns.
import ../dns/records { Record }
import ../fixtures { domain, full, old_ip }
import ./paste

fn imaps(ttl: Int) -> Record {
  Record { name: full("_imaps._tcp"), value: :service(0, 5, 993, domain), ttl }
}

test "an SRV record's labels are obeyed" {
  numbers = each("Port: 993 Priority: 0 Weight: 5", "Priority: 0 Weight: 5 Port: 993")
  pasted = [
    "Name\tTTL\tType\tRecord",
    "luna.example.\t3600\tA\t{old_ip}",
    "_imaps._tcp.luna.example.\t3600\tSRV\t{numbers} Target: luna.example",
  ]

  expect paste.read(pasted.join("\n"), domain).records()[1..] == [imaps(3600)]
}
