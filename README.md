# Domain Records Moving Day

A page for moving a restaurant's website without losing its email. It turns DNS records that were
copied from hosting panels into replacement records and an ordered checklist. It runs in the
browser, with no server, and keeps one move at a time there.

It's written in Stet, whose pages are experimental. It has only been tried in Chromium.

## Using it

1. Enter the domain, and paste its records. Tables, CSV exports, zone files and the output of `dig`
   can follow one another, with or without their headers.
2. Name the old and new web servers, by addresses, a host name or both.
3. Leave the mail where it is, or choose to move it too.

**Routes** draws where visitors and mail go today, after a careless move and after the planned one.
Untick a name there to leave it behind. **As read** shows what was made of each row. **Checklist**
has the edits in order, and **New records** has where they end, as a list, a zone file or a
comparison. The page opens on an example, and its menu has two more.

    stet run --watch    # serves it at http://127.0.0.1:8080
    stet prove          # proves the claims
    stet test           # runs the tests, of which the page's need Chromium
    stet release        # writes the site to site/dist

## The rules, and how far they're proved

Every export is written from a `Plan` (site/src/moving/plan.stet). The planner only proposes steps.
Each proposal is checked, and one that fails gives no plan. What's proved is that the check lets
nothing through that breaks these rules. That the planner always passes it is only tested, on 10,000
moves of small, tangled domains, which a separate model of a name server also judges.

**Within the pasted records, mail reaches the same addresses unless you move it.**
- Proved of the check: after each whole step, mail for the domain, and for each name with an MX
  record, has the same destinations at the same priorities. If you chose to move mail, the only
  difference can be that it left the old server or reached the new one.
- Checked on every plan, in the same way: mail apps' names such as `imap`, mail's SRV records, and
  aliases that share an MX record. So is that each ticked name ends at the new server, and that the
  other names lead where they did.
- Only tested, though the claims rely on it: working out a name's destination and its MX records,
  wildcards included, and telling which server a destination is.
- Only tested: finding mail apps' names, the length of the wait, and that mail leaves the old server
  entirely when it's moved.

**Alias loops, and aliases that conflict with other records, block export.**
- Proved: there's no plan unless the pasted records and the final ones are free of both. A CNAME
  has its name to itself and isn't at the top of the domain, and an ALIAS shares its name with no
  address or other alias. Following aliases always ends, and sound records get no complaint.
- Proved: there's also no plan while a row that couldn't be read hasn't been mended or left out.
- Only tested: that the steps in between are sound too, and that the page hides its exports.

**Long text values survive character for character.**
- Proved: a value of any length, when it's quoted for a zone file, reads back byte for byte, and no
  piece is over 255 bytes. Proved of the check: no step adds, removes or alters a text record.
- Only tested: finding a value in its row, joining or refusing its lines as the next section says,
  and putting it in the file and on the clipboard.

The rest of the reading, the advice and everything that's drawn are only tested. The tests' pastes
were written by hand in the shapes that panels use, and weren't captured from real ones.

## Text on several lines

A paste can't always tell two text values from one that was split, so the page refuses instead of
guessing. A line break between a closing quote and an opening quote, or inside a CSV cell, is only
joined if:

- it's inside a zone file's round brackets, or
- it falls partway through a DKIM key, or
- the piece just before it is exactly 255 bytes, once its escapes are read.

A row with any other such break is unread, gives no record and blocks export. To mend it, use a row
for each value, or put the pieces of one value on one line. Pieces on one line are always joined,
and so is a line that wraps inside open quotes in a table or a zone file.

Brackets count when they're closed and hold quoted pieces, and not in a CSV cell, a row that fits a
table's header or one that starts with its type. The key is what follows `p=`, and the next line has
to fit in what's left of its length. A key without quotes is rejoined in the same way, except in a
table that was copied a cell to a line.

It can still be wrong, so compare **As read** with the panel wherever a row is marked "Rejoined":
- A whole value that happens to end in a piece of 255 bytes is joined to the value below it.
- A key that was cut short is joined to a value below it that could be more of the key.
- Two values on one line, or inside one pair of brackets, are joined.
- So are two lines inside one pair of quotes in a table, as a spreadsheet copies a cell that has two
  values without quotes. That looks just like a wrap. Export it as CSV instead.
- One value that was split anywhere else is refused, though it's sound.

## Where the brief is silent

- A domain with no MX record gets mail at its own address, so the plan adds an MX record, and the
  page asks whether one is missing from the paste. Other names with no MX record, such as a plain
  `www`, are taken to have no mailboxes. So is an alias with a mail app's name, such as `imap`.
- Nothing is looked up. A name in another domain is the end of a route.
- Names such as `mail`, `imap` and `webmail` always go with the mail. Other hosts of mail stay with
  it, and names such as `cpanel` stay behind, unless they're ticked.
- A name that moves gives up all of its addresses, IPv6 included. A new server that has only a name
  becomes a CNAME, or an ALIAS where a CNAME isn't allowed.
- Text is never edited, not even SPF. The page says when SPF needs a look. Text without quotes loses
  the spaces around it, and is refused if its end can't be told from a TTL.
- A panel's target that has a dot is a full name. After `$ORIGIN`, a zone file's needs a final dot.
- A missing TTL is taken as 4 hours, for the wait and in the zone file.
- An indented row of a zone file has the name of the row above, even if that one is left out.
- Ticks lapse from the first step that a change to the plan alters.
- Names with accents have to be in their `xn--` form. A proxy's on or off switch isn't carried over.
- It's meant for a small business's domain. At 300 records, a keystroke takes about a third of a
  second.

## The code

In site/src, `dns/` has records and how a name server answers, `reading/` turns a paste into
records, `moving/` plans and checks a move, `writing/` makes the exports, and `job/` ties those
together. None of them has a var or a view. The page is app.stet and `views/`.

It uses Stet's look, icons, tabs, menus, toasts, dialog, uploads, data_table, code_view and
diff_view. It leaves out panes, since the two columns have to stack on a phone, and combobox's
MultiSelect, since a server is nearly always one pasted address. The routes are drawn by hand, as
there's no part for charts.
