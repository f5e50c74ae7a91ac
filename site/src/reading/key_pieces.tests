// A panel may drop a key's outer quotes, and keep those between its pieces.
import ../fixtures { domain }
import ./paste
import ./readings { read_back }
import ./tables { csv_cell }

const table = "Name\tType\tValue\n@\tA\t203.0.113.10\n@\tMX\t10 mx.post.example"

// The 216 characters of a 1024-bit key. Only its start, which gives that length, is real.
fn whole_key() -> Text { "MIGfMA0G" + "CSqG+Ib3DQEB/QUA".repeat(13) }

test "a key comes out in one piece, with or without v=DKIM1" {
  (first, rest) = (whole_key()[..100], whole_key()[100..])
  (tags, seam, size) = each(("k=rsa; p=", `" "`, 225), ("v=DKIM1; k=rsa; p=", `""`, 234))
  text = "{tags}{first}{rest}"
  expect text.size == size
  expect read_back([table, "k1._domainkey\tTXT\t{tags}{first}{seam}{rest}"])[2..]
    == ["k1._domainkey - TXT {text}"]
}

test "a key whose pieces are on two lines is only joined if it starts with v=DKIM1" {
  start = "Name\tType\tValue\n@\tA\t203.0.113.10\nk._domainkey\tTXT\t"
  key = "p={whole_key()[..100]}\"\n\"{whole_key()[100..]}"
  expect read_back(["{start}v=DKIM1; {key}"])
    == ["@ - A 203.0.113.10", "k._domainkey - TXT v=DKIM1; p={whole_key()}"]
  expect read_back(["{start}k=rsa; {key}"]) == ["@ - A 203.0.113.10", "unread 3–4: one_or_several"]
  expect paste.read("{start}k=rsa; {key}", domain).unread[0]
    .reason()
    .contains("could be one value or several")
}

test "text that isn't a key keeps its quote marks" {
  text =
    each(`say "hi" twice`, `say "hi" "twice"`, `p=a" "b`, `a 12"" pizza`, `v=DKIM1; n="new"; p=`)
  expect read_back([table, "note\tTXT\t{text}"])[2..] == ["note - TXT {text}"]
}

fn whole_texts() -> List<Text> {
  starts = ["v=DKIM1; k=rsa; ", "V=dkim1;", "k=rsa; ", "h=sha256; t=s; ", ""]
  starts.map(start => "{start}p={whole_key()}") + ["k=ed25519; p={"a".repeat(43)}=; t=y"]
}

test "however a key is cut and pasted, it's exact or its row is unread" {
  text = whole_texts()[each(0..whole_texts().size)]
  (seam, is_plain) = each(
    (`" "`, true),
    (`""`, true),
    (`"  "`, false),
    ("\"\t\"", false),
    ("\"\n\"", false),
    (`", "`, false),
    (`\" \"`, false),
    (`"`, false),
  )

  (cut, end) = (each(1, 5, 9, 16, 40), each("", `"`))
  value = "{text[..cut]}{seam}{text[cut..50]}{each("", seam)}{text[50..]}{end}"
  pasted = each(
    "Name\tType\tValue\nk\tTXT\t{value}",
    "Name,Type,Value\nk,TXT,{csv_cell(value)}",
    "Name\nType\nValue\nk\nTXT\n{value}",
    "TXT\tk\t{value}",
    "k IN TXT {value}",
  )

  found = read_back([pasted])
  is_blocked = found.any(line => line.starts_with("unread"))
  if not is_blocked or (is_plain and end.is_empty() and pasted.starts_with("Name")) {
    expect (pasted, found) == (pasted, ["k - TXT {text}"])
  }
}
