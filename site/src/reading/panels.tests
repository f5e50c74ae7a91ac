// Pastes in the shapes that well-known panels and tools give.
import ./readings { read_back }

test "a registrar's table is read, apart from an SOA row that's only a summary" {
  expect read_back([
    "\tType\tName\tData\tTTL\tDelete\tEdit",
    "\tA\t@\t192.0.2.1\t600 seconds\t\t",
    "\tSOA\t@\tPrimary nameserver: ns1.host.example.\t1 Hour\t\t",
    "\tMX\t@\tmx.post.example. (Priority: 5)\t1/2 Hour\t\t",
  ]) == ["@ 600 A 192.0.2.1", "@ 1800 MX 5 mx.post.example.", "unread 3: incomplete"]
}

test "a table with long names for types is read, apart from a redirect that isn't a record" {
  expect read_back([
    "Type\tHost\tValue\tTTL",
    "CNAME Record\twww\tsites.example.\tAutomatic",
    "URL Redirect Record\t@\thttp://www.luna.example/\t",
    "MX Record\t@\tmx.post.example.\t10\t30 min",
  ]) == ["www - CNAME sites.example.", "@ 1800 MX 10 mx.post.example.", "unread 3: not_a_record"]
}

test "a cloud console's table is read" {
  expect read_back([
    "Record name\tType\tRouting policy\tAlias\tValue/Route traffic to\tTTL (seconds)",
    "luna.example\tCAA\tSimple\tNo\t0 issue \"ca.example\"\t300",
  ]) == [`@ 300 CAA 0 issue "ca.example"`]
}

test "an export with comments is read, and so is the output of dig" {
  expect read_back([
    ";; A Records",
    "luna.example.\t1\tIN\tA\t192.0.2.1 ; cf_tags=cf-proxied:true",
    ";luna.example.\t\tIN\tMX",
    "luna.example.\t\t299\tIN\tMX\t10 mx.post.example.",
  ]) == ["@ 1 A 192.0.2.1", "@ 299 MX 10 mx.post.example."]
}

test "a name server's dump is read, though it starts at the root" {
  expect read_back([
    "$ORIGIN .",
    "luna.example A 192.0.2.1",
    "$ORIGIN luna.example.",
    "www CNAME @",
  ]) == ["@ - A 192.0.2.1", "www - CNAME luna.example."]
}

test "a panel's rows below a zone file aren't held to its rule about dots" {
  expect read_back(["$ORIGIN luna.example.", "CNAME www sites.example"])
    == ["www - CNAME sites.example."]
}

test "a key that a panel cut short inside its quotes is unread" {
  expect read_back([`TXT k "v=DKIM1; p=MIIBIjAN..."`]) == ["unread 1: cut_short"]
}

test "a zone file's rows that a move doesn't touch come through whole" {
  (row, expected) = each(
    ("@ IN HTTPS 1 . alpn=h2", "@ 3600 HTTPS 1 . alpn=h2"),
    (`@ IN CAA 0 issue "ca.example; id=1"`, `@ 3600 CAA 0 issue "ca.example; id=1"`),
    ("@ IN AAAA 2001:db8:1::", "@ 3600 AAAA 2001:db8:1::"),
    (`SPF IN TXT "v=spf1 -all"`, "spf 3600 TXT v=spf1 -all"),
  )

  expect read_back(["$TTL 1h", row]) == [expected]
}

test "a mail panel's export isn't read by the rules of the zone file above it" {
  expect read_back(["$ORIGIN luna.example.", "$TTL 60", "", "@,MX,10 luna.example,Auto"])
    == ["@ - MX 10 luna.example."]
}

test "a zone file isn't read by the header above it" {
  expect read_back(["Name\tType\tValue", "", "$ORIGIN shop.luna.example.", "@\tMX\t10 mx.eu"])
    == ["shop - MX 10 mx.eu.shop.luna.example."]
}

test "a panel's empty name is the domain's, with no header too" {
  expect read_back(["shop,A,192.0.2.1,60", each(",MX,10 mail,3600", "MX,,10 mail,3600")])
    == ["shop 60 A 192.0.2.1", "@ 3600 MX 10 mail.luna.example."]
}

test "text without quotes doesn't take in the cells beside it" {
  row = each("TXT @ v=spf1 -all 1 Hour Edit Delete", "TXT  @  v=spf1 -all  300  Active")
  expect read_back([row]) == ["unread 1: unclear_end"]
}

test "text without quotes doesn't lose its end to an empty column, or to what looks like a comment" {
  expect read_back(["Type  Name  TTL  Value  Actions", "TXT  @  300  v=spf1 a  mx -all"])
    == ["unread 2: unclear_end"]
  expect read_back(["TXT _dmarc v=DMARC1", "; p=reject"]).last() == "unread 2: not_a_record"
}

test "an SPF value that a panel cut short inside its quotes is unread" {
  expect read_back([`TXT @ "v=spf1 include:_spf.po…"`]) == ["unread 1: cut_short"]
}

test "a CSV cell keeps the spaces inside its quotes" {
  expect read_back(["Name,Type,Value", `@,TXT," id=7 "`]) == ["@ - TXT  id=7 "]
}
