expect parse_kind(each("MX", "mx", "MX Record")) == :mx
expect parse_kind("ANAME") == :alias
expect parse_kind(each("", "www", "Record")) is none

expect parse_ttl(each("3600", "1h", "1 Hour", "60 min", "3600 seconds")) == 3600
expect parse_ttl("1/2 Hour") == 1800
expect parse_ttl(each("", "Auto", "-5", "1 fortnight", "2147483648", "9999999999999999w")) is none

expect is_clutter(each("Edit  Delete", "DNS only", "Proxied"))
expect not is_clutter("edit.luna.example")
