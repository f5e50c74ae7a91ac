// An SRV record's three numbers may be in any order, if they have labels or columns.
import ../dns/records { Record }
import ../fixtures { domain, full, old_ip }
import ./paste
import ./tables { orders }

fn imaps(ttl: Int) -> Record {
  Record { name: full("_imaps._tcp"), value: :service(0, 5, 993, domain), ttl }
}

test "an SRV record's labels are obeyed" {
  numbers = each("Port: 993 Priority: 0 Weight: 5", "Priority: 0 Weight: 5 Port: 993")
  pasted = [
    "Name\tTTL\tType\tRecord",
    "luna.example.\t3600\tA\t{old_ip}",
    "_imaps._tcp.luna.example.\t3600\tSRV\t{numbers} Target: luna.example",
  ]

  expect paste.read(pasted.join("\n"), domain).records()[1..] == [imaps(3600)]
}

const labeled = [("Priority", "0"), ("Weight", "5"), ("Port", "993")]

test "labeled numbers are read by their labels, in any order and any kind of row" {
  var parts = orders[each(0..orders.size)].map(at => "{labeled[at].0}: {labeled[at].1}")
  parts.insert(each(0..=3), "Target: luna.example")
  value = parts.join(each(" ", "\n"))
  pasted = each(
    "Name\tTTL\tType\tRecord\n_imaps._tcp\t600\tSRV\t{value}",
    "_imaps._tcp 600 IN SRV {value}",
    "SRV _imaps._tcp {value} 600",
    "SRV _imaps._tcp {value} TTL: 10 min Edit",
    "SRV\t_imaps._tcp\t600\t{value}",
    "SRV _imaps._tcp TTL: 600 {value}",
    "SRV,_imaps._tcp,{parts.join(" ").upper_ascii()},600",
  )

  expect (pasted, paste.read(pasted, domain).records()) == (pasted, [imaps(600)])
}

test "a number in a column of its own is read by its heading, and the rest are in order" {
  var headings = "Type,Name,TTL", cells = "SRV,_imaps._tcp,600", value = ""
  for (label, number) in labeled {
    match each(0..3) {
      0 => value += "{number} "
      1 => value += "{label}: {number} "
      else => {
        headings = "{label},{headings}"
        cells = "{number},{cells}"
      }
    }
  }

  pasted = "{headings},Value\n{cells},{value}luna.example"
  expect (pasted, paste.read(pasted, domain).records()) == (pasted, [imaps(600)])
}

test "a row is unread if its labels can't be obeyed" {
  value = each(
    "Port: 993 Port: 0 Weight: 5 luna.example",
    "Puerto: 993 Prioridad: 0 Peso: 5 luna.example",
    "993 Port: 0 Priority: 5 Weight: luna.example",
    "luna.example 993 Port: 0 Priority: 5 Weight:",
    "TTL: 600 Weight: 5 Port: 993 luna.example",
    "Port:993 Priority:0 Weight:5 luna.example",
  )

  pasted = each("", "Type\tName\tValue\n") + "SRV\t_imaps._tcp\t{value}"
  expect (pasted, paste.read(pasted, domain).unread.size) == (pasted, 1)
}
