import ../fixtures { dkim_key }

test "a key is unfinished until it's as long as it says" {
  key = dkim_key()
  expect is_unfinished("v=DKIM1; p={key[..each(8, 255, 391)]}")
  expect not is_unfinished("v=DKIM1; p={key}")
  expect is_unfinished("k=rsa;p=MIGfMA0G" + "a".repeat(207))
  expect not is_unfinished("k=rsa;p=MIGfMA0G" + "a".repeat(208))
}

expect not is_unfinished(
  each("v=DMARC1; p=quarantine", "v=DKIM1; p=", "site-verification=MIIBIjAN")
)
