fn under(header: Str, row: Str) -> Cells? {
  (parse_header(header) else panic("that's a header")).cells_of(row)
}

const mail = Cells { kind: :mx, name: "@", value: "mail", ttl: "1 Hour", priority: "10" }

test "columns are found in any order, under any divider" {
  expect under("Type\tName\tData\tPriority\tTTL", "MX\t@\tmail\t10\t1 Hour") == mail
  expect under("Host,TTL (seconds),Prio,Type,Points to", `@,1 Hour,10,MX,"mail"`) == mail
  expect under("name;type;content;ttl;pref", "@;mx;mail;1 Hour;10") == mail
  expect under("| Name | Type | Priority | Value | TTL |", "| @ | MX | 10 | mail | 1 Hour |")
    == mail
  expect under("Type Host Value Priority TTL", "MX Record   @   mail   10   1 Hour") == mail
}

test "checkboxes, buttons and unknown columns are passed over" {
  expect under("Type\tName\tData\tProxy\tPriority\tTTL", "\tMX\t@\tmail\tOff\t10\t1 Hour\tEdit")
    == mail
}

test "a row that doesn't line up isn't forced to" {
  header = "Type\tName\tData\tPriority\tTTL"
  expect under(header, "A\t@\t192.0.2.1\t3600") is none
  expect under(header, "@\tA\t192.0.2.1\t\t3600") is none
  expect under(header, "TXT\t@\tone\t\t3600\ttwo") is none
  expect under("Type  Name  Data  TTL", "TXT  @  two  spaces  3600") is none
}

test "a spreadsheet's doubled quotes are undone" {
  expect under("Type,Name,Data", `TXT,@,"""a,b"" ""c"""`)?.value == `"a,b" "c"`
  expect under("Type\tName\tData", "TXT\t@\t" + `"""a"" ""c"""`)?.value == `"a" "c"`
}

expect parse_header(each("", "Type\tName", "DNS records")) is none
