import test_tabs { css }
import ./pages { open_with }

with test_tabs

test "each row is listed with what was done to it" {
  set_time_limit(120s)
  paste = """
    Name,Type,Value
    luna.example.,A,203.0.113.10
    www,CNAME,@
    book.luna.example,CNAME,tables.example
    k TXT ( "caf"
      "é" )
    A @ 203.0.113.10
    """
  tab = open_with(paste, "As read")
  expect tab.texts(css(".records td code")).chunks(4).map(row => row.join(" | ")) == [
    "2 | luna.example | A | 203.0.113.10",
    "3 | www.luna.example | CNAME | luna.example.",
    "4 | book.luna.example | CNAME | tables.example.",
    "5–6 | k.luna.example | TXT | café",
    "7 | luna.example | A | 203.0.113.10",
  ]

  expect tab.texts(css(".remarks")) == [
    "Name completed · Target completed · Leads to 203.0.113.10",
    "Columns guessed · Name completed · Rejoined: 4 characters",
    "A repeat, so it's listed once",
  ]

  expect tab.texts(css(".caption"))[0].starts_with("4 records in all.")
}

test "a line that was left out can be put back" {
  set_time_limit(120s)
  tab = open_with("MX @ mail", "As read")
  tab.click("Leave it out: line 1")
  expect tab.texts(css(".left-out span")) == ["Line 1 is left out: MX @ mail"]
  tab.click("Put it back: line 1")
  expect tab.is_visible("An MX record needs a priority and a host.")
  expect tab.count(css(".left-out")) == 0
}

test "each line that was skipped is listed with its reason" {
  set_time_limit(120s)
  tab = open_with(
    "# Today\n$TTL 60\nType\nName\nValue\nA\n@\n203.0.113.10\nEdit\n\n---\n; end",
    "As read",
  )
  expect tab.texts(css(".skipped")) == [
    "Lines skipped as a comment: 1, 12",
    "Lines skipped as a table's border: 11",
    "Lines skipped as a panel's buttons: 9",
    "Lines skipped as a table's header: 3–5",
    "Lines skipped as a zone file's $ORIGIN or $TTL: 2",
  ]
}

test "a target with two meanings is unread, and the notice says how to write each" {
  set_time_limit(120s)
  tab = open_with("@ IN A 203.0.113.10\n@ IN MX 10 in.eu\nin.eu IN CNAME @", "As read")
  expect tab.texts(css(".mending p")) == [
    "What it points at could be an outside host, or a name in the paste. Write “in.eu.” for the first, or “in.eu.luna.example.” for the second, with the final dot.",
  ]
}

test "a row with a note is listed, or the notice says what's wrong with its quote mark" {
  set_time_limit(120s)
  paste = """
    | Name | Type | Value | Notes | TTL |
    | @ | A | 203.0.113.10 | old host (2019; cheap | 300 |

    | note | TXT | our 12" pizza | | 3600 |
    | @ | MX | 0 luna.example | "big offer | 86400 |
    """
  tab = open_with(paste, "As read")
  expect tab.texts(css(".records td code")).chunks(4).map(row => row.join(" | "))
    == ["2 | luna.example | A | 203.0.113.10", `4 | note.luna.example | TXT | our 12" pizza`]
  expect tab.texts(css(".mending p")) == [
    "A quote mark has no partner, so it's unclear where its cell ends. Delete the mark if it's in a note. Text that has one has to be in quotes, with the mark escaped.",
  ]
}
