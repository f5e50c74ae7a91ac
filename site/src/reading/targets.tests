// A target with a dot, but no final one, may be a short name or a full one.
import ../fixtures { domain }
import ./paste

const kinds = [("MX", "10 "), ("CNAME", ""), ("ALIAS", ""), ("NS", ""), ("SRV", "0 1 993 ")]

test "a target is unread just when nothing settles it, and the paste has that short name" {
  (kind, numbers) = kinds[each(0..kinds.size)]
  (written, inside, outside) = each(
    ("in.eu", "in.eu.{domain}", "in.eu"),
    ("IN.Eu", "in.eu.{domain}", "in.eu"),
    ("in.eu.", "in.eu", "in.eu"),
    ("in.eu.{domain}", "in.eu.{domain}.{domain}", "in.eu.{domain}"),
    ("eu", "eu.{domain}", "eu.{domain}"),
  )

  value = numbers + written
  (row, is_settled) = each(
    ("_x 60 IN {kind} {value}", false),
    ("{kind},_x,{value}", false),
    ("Name\tType\tValue\n_x\t{kind}\t{value}", false),
    ("$ORIGIN {domain}.\n{kind} _x {value} 60", false),
    ("$ORIGIN {domain}.\n_x 60 IN {kind} {value}", true),
  )

  (other, has_name) = each(
    ("in.eu IN A 192.0.2.1", true),
    ("in.eu.{domain}. IN TXT \"x\"", true),
    ("x.in.eu IN A 192.0.2.1", false),
    ("*.eu IN A 192.0.2.1", false),
    ("eu IN A 192.0.2.1", false),
  )

  pasted = each("{row}\n{other}", "{other}\n{row}")
  reading = paste.read(pasted, domain)
  is_unclear = written.lower_ascii() == "in.eu" and has_name and not is_settled
  expected: List<Text> = if is_unclear {
    []
  } else {
    [if is_settled { inside } else { outside }]
  }

  expect (pasted, reading.records().filter_map(record => record.value.target()))
    == (pasted, expected)
  expect reading.unread.size == 1 - expected.size
}
