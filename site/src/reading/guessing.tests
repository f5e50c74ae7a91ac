fn likeliest(line: Str) -> Text? {
  guess = try guesses(line).first()
  name = if guess.is_indented { "above." } else { guess.name }
  "{name}|{guess.kind.name}|{guess.ttl}|{guess.rest}"
}

expect likeliest(each("www 300 IN CNAME @", "www\tIN\t300\tcname\t@")) == "www|cname|300|@"
expect likeliest(each("CNAME www @", "CNAME Record\twww\t@")) == "www|cname||@"
expect likeliest(each("  IN MX 10 mail", "IN MX 10 mail", "\tMX 10 mail")) == "above.|mx||10 mail"
expect likeliest(each("mx A 192.0.2.1", "A mx 192.0.2.1")) == "mx|a||192.0.2.1"
expect likeliest("  TXT @ v=spf1") == "@|txt||v=spf1"
expect likeliest(each("", "Manage DNS", "Your TXT records", "TXT Records for luna")) is none
expect likeliest("records IN CNAME @") == "records|cname||@"
