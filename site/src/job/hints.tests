import ../fixtures { a, cname, old_ip }

expect domain(each("$ORIGIN luna.example.", "a.luna.example. A {old_ip}\nLuna.example. MX 0 @"))
  == "luna.example"

expect domain("Type,Name,Value\nA,www.luna.example.,{old_ip}") == "luna.example"
expect domain("CNAME k._domainkey post.example.") is none

expect old_server([a("@", old_ip), cname("www", "@")], "luna.example") == old_ip

expect old_server([a("@", old_ip), cname("www", "host.example.")], "luna.example")
  == "203.0.113.10, host.example"

expect old_server([cname("www", "www")], "luna.example") is none
