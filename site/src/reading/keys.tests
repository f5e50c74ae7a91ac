import ../fixtures { dkim_key }

test "a key is unfinished until it's as long as it says" {
  key = dkim_key()
  expect is_unfinished("v=DKIM1; p={key[..each(8, 255, 391)]}")
  expect not is_unfinished("v=DKIM1; p={key}")
  expect is_unfinished("k=rsa;p=MIGfMA0G" + "a".repeat(207))
  expect not is_unfinished("k=rsa;p=MIGfMA0G" + "a".repeat(208))
}

expect not is_unfinished(
  each("v=DMARC1; p=quarantine", "v=DKIM1; p=", "site-verification=MIIBIjAN")
)

test "a key goes on until it's as long as it says" {
  key = dkim_key()
  cut = each(1, 8, 255, 391)
  expect goes_on("v=DKIM1; p={key[..cut]}", key[cut..] + each("", "; t=s"))
  expect not goes_on("v=DKIM1; p={key[..cut]}", key[cut..] + "a")
  expect not goes_on("v=DKIM1; p={key}", each("a", "=", ";"))
  expect goes_on("k=rsa;p=MIGfMA0G" + "a".repeat(207), "a")
  expect not goes_on("k=rsa;p=MIGfMA0G" + "a".repeat(208), "a")
}

test "only its padding can follow a key that has some" {
  for key in ["p=MIICIjAN" + "a".repeat(726), "k=ed25519; p=" + "a".repeat(43)] {
    expect goes_on(key[..30], "{key[30..]}=") and goes_on(key, "=")
    expect not goes_on(key, each("a", "==="))
  }
}

test "another value isn't the rest of a key that was cut short" {
  other = each("MS=ms12345678", "v=spf1 -all", "two words", "")
  expect not goes_on("v=DKIM1; p={dkim_key()[..200]}", other)
}

test "text that isn't partway through a key doesn't go on" {
  before = each("v=DMARC1; p=quarantine", "v=DKIM1; p=", "site-verification=MIIBIjAN", "otp=MIIB")
  expect not goes_on(before, each("IjAN", "MIIBIjAN"))
}
