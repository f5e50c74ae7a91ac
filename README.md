# Domain Records Moving Day

A page for moving a restaurant's website without losing its email. It turns DNS records that were
copied from hosting panels into replacement records and an ordered checklist. It runs in the
browser, with no server, and keeps one move at a time there.

It's written in Stet, whose pages are experimental. It has only been tried in Chromium.

## Using it

1. Enter the domain, and paste its records. Tables, CSV exports, zone files and the output of `dig`
   can follow one another. Paste each table with its header if you can.
2. Name the old and new web servers, by addresses, a host name or both.
3. Leave the mail where it is, or choose to move it too.
4. Leave the name servers as they are, or name the new ones and paste the new panel's records.

**Routes** draws where visitors and mail go today, after a careless move and after the planned one.
Untick a name there to leave it behind, or retire it. **As read** shows what was made of each row.
**Checklist** has the edits in order, and **New records** has where they end, as a list, a zone file
or a comparison. The page opens on an example, and its menu has three more.

**Don't paste the panel again during the wait.** The page would take the edited records for the old
ones, drop the wait and turn the notice green, while senders still remember the old ones.

    stet run --watch    # serves it at http://127.0.0.1:8080
    stet prove          # proves the claims
    stet test           # runs the tests, of which the page's need Chromium
    stet release        # writes the site to site/dist

## Where it can still hurt you

None of these blocks export, and the notice may be green. The sections below have a few more.

**A row can be misread,** so compare **As read** with the panel.
- A TTL heading such as `TTL (min.)` is read as seconds, and one such as `TTL in seconds` is
  dropped. Either can cut the wait short.
- With no header, text that's a number can change places with its TTL, and an MX row with no
  priority gets its TTL as one. A button such as "Add TXT record" becomes a record.
- Where bars divide the columns, text without quotes can be cut at a bar. In CSV, a cell without
  quotes can be cut at the comma or semicolon that divides the columns.
- Where gaps divide the columns, a row with an empty cell is read as if it had no header. Its ID can
  then become its TTL, and a note that starts with a word such as SPF can become a record.
- A record of the old type SPF is read as TXT. A change of name servers can then leave two SPF
  texts, or none.
- A CAA value without quotes is cut at its semicolon, when it's read with no header or when the
  zone file is loaded.
- A column of domains isn't read, so another domain's rows in the same export become this one's.

**Mail can be harmed in ways that the page doesn't see.**
- When mail moves, SPF that covers the old server by a range or an `include` gets no advice.
- If mail reaches the old server through an outside filter, the notice says that it stays, though
  `mail` is switched, and no step makes the mailboxes.
- Names such as `smtp-out` and `imaps`, and a calendar's SRV record, follow the website.
- A wildcard that answers for `mail` can be retired if there's a wildcard MX record, and mail apps
  then find no address. Retiring `mta-sts` takes its policy away, and retiring a name that has no MX
  record ends any mail for it.

**Look twice at these.**
- The name luna.example.luna.example is listed as `luna.example`, which isn't the website's record.
- "Add a file" adds to what's pasted, the example included, so clear that first.
- A row that you leave out stays left out for the next domain that has the same row.
- Taking a mark back after the last step doesn't say to put the name's records back.

## The rules, and how far they're proved

**The proofs are about the records as the page read them.** Finding a row's name, value and TTL is
only tested. A misread row is planned for as it was misread, and can lose text or mail with no
warning.

The planner proposes the steps, and a check (site/src/moving/plan.stet) then judges them. If they
fail it, there's nothing to export. "Proved of the check" means that a rule is checked on every
plan, and that the check is proved to let nothing through that breaks it. That the planner always
passes is only tested, on 10,000 moves of small, tangled domains, which a separate model of a name
server also judges. The rules hold after each whole step, and not between two edits of one step.

**Within the pasted records, mail reaches the same addresses unless you move it.** That covers mail
for the domain, for each name with an MX record, and for an alias called `mail`. It covers any other
alias that shares MX records, unless it has a mail app's name such as `imap` or `email`. If a
wildcard gives them MX records, it covers `mail` and each mail host that the plan adds.
- Proved of the check: after each step, mail that stays reaches exactly the addresses and outside
  hosts that it did, at the same priorities.
- Proved of the check: if you move mail, the only change is that the new server takes the old one's
  place, at the same priority. No route vanishes, and by the end none leads to the old server.
- Both rules have one exception. `mail` and an added host may do without MX records, if those all
  led to the name's own address, or to the two servers when mail moves.
- Proved of the check: mail for `mail` that stays loses no address or outside host, even if only a
  wildcard's address answers for it. It may then gain an address.
- Proved: the page follows aliases and wildcards to the addresses and MX records that a name server
  would give (dns/resolving.stet). It rightly tells whether those are the old server or the new.
- Checked on every plan, by code that's only tested: the rules for mail also hold for mail's SRV
  records, and for mail apps' names such as `imap` that have a record. An app's name that only a
  wildcard answers for isn't protected.
- Proved: the plan is made for the two servers and the ticked names, leaving out any retired one.
  That those names end at the new server, and that the rest stay put unless they're retired, is
  checked on every plan by code that's only tested.
- Proved: the notice isn't green while an MX record's host is in the domain, and leads to a name
  there that has no address. Which hosts it names is only tested.
- Only tested: reading the domain and the servers that you type, which names show as ticked, and
  telling which are mail apps'.

**Nothing is switched until the earlier steps have left other servers' caches.**
- Proved of the check: every switch comes after a wait, if any step lowers TTLs, gives an alias a
  record of its own or sees to mail that stays. Those steps all come before that wait.
- Proved of the check: the wait is at least the TTL of each record that those steps replace, taking
  a missing TTL as 4 hours. If they add a mail host, that goes for any wildcard's address or alias
  too. If they add a domain's first MX record, it's at least 4 hours, or longer if an SOA record
  lets "there's no MX record" be remembered for longer.
- Proved of the check: if a row was found to have `dig`'s form, every switch comes after a wait of
  at least 4 hours. Telling that form is only tested.
- Proved of the check: apart from its TTL, only a switch edits a moving name's address or alias.
- Only tested: that such a wait is enough for mail that stays, against a model of a sender that
  remembers old answers. So are reading an SOA record's time, that mailboxes are made before mail
  moves, and the page's ticks and its clock.

**Alias loops, and aliases that conflict with other records, block export.**
- Proved: there's no plan unless the records are free of both, as pasted and after each step. A
  CNAME has its name to itself and isn't at the top of the domain, and an ALIAS shares its name with
  no address or other alias. Following aliases always ends, and sound records get no complaint.
- Only tested: that the page hides its exports when there's no plan.

**Every pasted line is in a record, in an unread row, or skipped for a stated reason.**
- Proved: each line is in just one of those, and there's no plan while an unread row hasn't been
  mended or left out. Each row that's read gives one of the plan's records, or repeats one whose
  TTL is at least as long.
- Proved: a line that's skipped by itself is blank, a comment, a border, buttons, a header, or a
  zone file's `$ORIGIN` or `$TTL`. Only a header is skipped as several lines. Telling what's a
  header or a button is only tested.
- Not proved: that all of a row reaches its record. A cell under a heading that the page doesn't
  know is dropped. Only a table that was copied a cell to a line is checked for dropped words (see
  "Text on several lines"), and that check is only tested, on 3,000 drawn tables.

**Long text values survive character for character.**
- Proved: a cell of quoted pieces on one line gives just the bytes that they spell, and one with
  no quotes in it is kept as it is.
- Proved of the check: no step adds, removes or alters text, a name server, or a record such as a
  CAA. A change of name servers has its own rules, below.
- Proved: a value of any length, when it's quoted for a zone file, reads back byte for byte, and no
  piece is over 255 bytes.
- Proved: a cell with line breaks only gives a text record if each break follows a piece of 255
  bytes or falls partway through a key, as "Text on several lines" says.
- Only tested: joining lines inside a zone file's brackets or open quotes, and joining a key that
  has no quotes. So is that a value which may be joined always is, and comes out whole.

**After every step, a lookup of mail's text finds the text that it did, or the notice warns.**
- Proved: the notice isn't green if any step leaves one of those lookups without a text record that
  it found, by way of aliases and wildcards as a name server would.
- Only tested, on 5,000 drawn moves: finding the names that are looked up, which of them the notice
  names, and that the aliases on the way stay and can't be retired.

**The exports say what the plan does.**
- Proved: the list and the zone file have each final record once and no other, with its type, value
  and TTL, and its name without the domain. After a change of name servers, they leave out just the
  domain's own NS and SOA records. The backup has the first paste's records in the same way.
- Proved: the checklist's text has each step once and in order, with a line for each edit. Making a
  step's edits gives just the records that were checked for it, and a wait's title is its length.
- Proved: the checklist, the zone file and the backup quote every line of each row that was left
  out of the first paste, near the top, and as comments in the last two. With none left out, nothing
  is added. Step 2 quotes those of the second paste. That the notice counts those rows, and says
  that the plan doesn't protect them, is only tested.
- Checked on every plan: each step edits only the name or the TTLs that it's about, though one that
  adds a mail host may add a wildcard under it.
- Only tested: the checklist's other words, and getting all of this onto the screen, into a download
  and onto the clipboard. So is that a zone file can be pasted back, and no real name server has
  loaded one. A CAA, SOA or HTTPS value is passed on as it was read, so a host in it that has no
  final dot may mean another host in the zone file.

**From a change of name servers until its wait ends, both panels hold the same records,** apart from
the domain's own NS and SOA records and the text that you kept.
- Proved of the check: the four steps come first and in order, and the wait is long enough. After
  step 2's edits, the new panel has a match for each old record, and each of its records matches an
  old one, TTL included. Its own NS and SOA records and the kept text are as they were. Steps 1, 3
  and 4 change neither panel.
- Proved: records only match if they have the same name and type, and the very same value unless
  it's one such as a CAA's. Ignoring the letter case of a host in those is only tested.
- Proved: there's no plan unless the name servers are two or more, different, outside the domain and
  not today's set. The new panel is a reading of the whole second paste and nothing else, with no
  loop or conflict, and no unread row that hasn't been left out of that paste.
- Proved: what's kept is ticked text that only the new panel has. It's never SPF or DMARC, a second
  record at a `_domainkey` name, or at the name of an old CNAME. It doesn't hide a wildcard from its
  own name or one above it, unless that name has an underscore.
- Only tested: telling SPF, DMARC and a `_domainkey` name, that all other ticked text is kept, and
  that a matched panel gets no edits when it's pasted again.

**After every step, whichever live panel answers, mail reaches what it did, unless you move it.**
- Proved of the check: the rules for mail above hold for the old panel, and for the new one from
  step 3 on, each against the old panel as pasted. For that, the new panel is taken to be the old
  one's records with its own NS, SOA and kept text, which is what step 2 makes it.
- Proved: the notice isn't green unless the new panel, as pasted, sends the domain's mail to just the
  addresses and outside hosts that the old one does, and to at least one. Its words are only tested.
- Only tested: that the planner passes the check, on 4,000 drawn pairs of panels. There a model makes
  each listed edit in the new panel, and judges both of these rules by its own name server.

**When the name servers stay, the second box changes no answer.**
- Proved: the plan then has none of the four steps. The rest is only tested, as is opening a move
  that was saved before there was a choice.

**The last step removes only addresses and aliases, and only those of names that you retired.**
- Proved of the check: if any name is retired, there's one such step, and it's the last. It adds
  nothing, and removes just the retired names' pasted A, AAAA, CNAME and ALIAS records. No other
  step edits those, even for a TTL, apart from copying them to a new panel.
- Proved of the check: that step doesn't change where the domain or `www` leads, or any name that a
  remaining MX, SRV, NS or alias record points at. The rules for mail hold after it too. A name that
  only an HTTPS record points at isn't protected.
- Not proved: that an old alias of a retired name has left other servers' caches by then.
- Proved: a name is only retired if it's marked for this domain, leads to the old server, and is
  neither the domain nor `www`. Marking a name, or taking that back, changes nothing else that you
  entered.
- Only tested: which names are offered and which others are refused. So is that the planner passes
  the check, on 5,000 drawn moves that the model also judges. About half change the name servers.

**With no name retired, every answer is as it was before there were marks.**
- Proved: the plan then has no such step. The rest is only tested, as is opening a move that was
  saved before.

The advice and everything that's drawn are only tested. The tests' pastes were written by hand in
the shapes that panels use, and weren't captured from real ones. The proofs don't rule out a panic.

## Changing the name servers

The choice starts at stay, and belongs to one domain. Export is blocked unless the new name servers
are two or more different host names, all outside the domain, and not the same set as the old
panel's own NS records.

The second paste may be empty. It's read by the same rules as the first, and is never merged with
it. Its own unread rows, loops and conflicts block export, and a row is left out of each paste
separately. Routes and the web servers go by the first paste.

The checklist then begins with four more steps. The rest are made in the new panel, and the old
panel is never edited.

1. Turn DNSSEC off at the registrar, if it's on, 2 days before step 3.
2. Make the new panel match the old one, by removals, then additions, then TTLs. Records match if
   their name, type and value do: host names in any letter case, and text character for character,
   however it's split. A missing TTL counts as 4 hours. The new panel's left-out rows are quoted
   here, to be deleted by hand.
3. Change the name servers. An old record that wasn't pasted, or was left out, stops working.
4. Wait 2 days, or the longest TTL of the domain's own NS records in the old panel if that's longer.

The domain's own NS and SOA records are never compared, copied or removed, and **New records** leaves
them out. A subdomain's are like any others. The backup is the whole old panel.

A text record that only the new panel has can be ticked. It then stays as it is, and is in **New
records**. It's refused if it's SPF or DMARC, would be a second record at a `_domainkey` name, would
share its name with a CNAME, or would hide a wildcard from a name that has no underscore.

If the new panel, as pasted, would send the domain's mail to other addresses or hosts, or nowhere,
the notice says where and isn't green.

Some finer points:
- Text is also refused if it would hide a wildcard from a name with an underscore that a record
  points at, as with `MX 10 _mx` and `* A`. Keeping it would lose that mail.
- SPF and DMARC are told by `v=spf1` or `v=DMARC1` at the start, whatever the name. Of two new
  records at one `_domainkey` name, the first that's ticked is kept.
- The later steps make room for kept text. A name that has some becomes an ALIAS where it would have
  become a CNAME, and text at or under `mail` can make the plan use `mail2`.
- Step 2 enters a missing TTL as 14400, since the new panel's default may be another. The later
  steps and **New records** still call it "default".
- The later wait allows for either panel's SOA record, and for a row in `dig`'s form in either paste.
- The notice also warns if the new panel lacks one of today's mail hosts, or if neither panel has
  anywhere to send mail. Other priorities alone don't count.
- The **Changes** comparison leaves out the domain's own NS and SOA records on both sides.
- Pasting the new panel again changes step 2, so ticks lapse from there. Check your work before step
  3, and don't paste it after step 5, as step 2 would then undo the later steps.
- The page doesn't know whether DNSSEC is on, so its clock doesn't time those 2 days.

## Retiring a name

A name that leads to the old server can be retired in **Routes**, and that can be taken back. It
then isn't switched, and its TTL isn't lowered, whether it was ticked or not. The checklist gains
one last step, "Remove the retired names", which removes their A, AAAA, CNAME and ALIAS records and
nothing else. **New records** leaves those out, and the backup has them. With no name retired,
there's no such step.

A mark belongs to one domain, outlasts a reload, and leaves the name's tick as it was. It counts for
nothing while the name doesn't lead to the old server, or can't be retired.

These can't be retired, and Routes says why:
- The domain itself, `www`, and a wildcard that answers for `www`.
- A name that the rules for mail protect, whether mail stays or moves. That's a mail app's name, an
  alias that shares MX records, as `ftp CNAME @` does, and any name or wildcard on the way to a mail
  host. So is one on the way to `mail`, unless MX records take that name's mail elsewhere.
- The target of an NS or SRV record, or of an alias such as `_dmarc` that starts with an underscore.
  After a change of name servers, the domain's own NS records are taken to be the new panel's.
- An alias on the way to mail's text, or the name where it finds that text.
- Any of the names that keep a wildcard from answering for `mail`, `www` or a record's target, as
  `a.shop` does with `MX 10 b.shop` and `* A`.

Some finer points:
- An alias of a retired name gets a record of its own first, unless it's retired too. That leads to
  the new server if it's ticked, and to the old one if it isn't.
- A retired alias follows its target until the last step, so it may reach the new server meanwhile.
- A wildcard answers for a retired name that has no records left. The advice says where that leads.
- The advice also says if SPF's `a` stands for a retired name, or its HTTPS record has address
  hints.
- There's a checklist even if no name is ticked, so long as one is retired.
- Retiring a name that had a step of its own, or that has aliases, can change the earlier steps, and
  then ticks lapse from there. The page goes by the paste, even if you've already switched that
  name.

## Mail's names

An alias called `mail` has mailboxes, and so has a mail host that the plan adds under a wildcard MX
record. The step that gives such a name its own address also gives it copies of the MX records that
it shared. It gets none if all of that mail goes to that address anyway. An alias with another mail
app's name, such as `imap`, `mail2` or `mail.shop`, has no mailboxes.

Mail for `mail` is kept even if only a wildcard's address answers for it. If that wildcard moves and
mail stays, the plan adds `mail` where it leads today, and `*.mail` too if a record points under it.
The plan only makes `mail` a mail host if the name keeps each address that it had, though it may
gain others, such as the old server's IPv6 one. Otherwise it uses `mail2`.

When the domain's mail goes outside it, the notice names the first such host by priority, and asks
you to check that it's the mail provider. That doesn't block export, or stop the notice being green,
so read it: a mistyped domain makes your own host look like an outside one. When any MX record's
host is in the domain, and leads neither to an address nor to an outside host, the notice names it
and isn't green.

A row is unread if its target has a dot but no final one, no `$ORIGIN` settles it, and a pasted
record has just that short name, as with `MX 10 in.eu` beside `in.eu CNAME @`. The notice says how
to write each meaning. A wildcard or an unread row doesn't count as having the name.

If the paste has a text record at `_mta-sts`, each step that changes a host in the domain's MX
records, or adds the first one, says to add that host to the MTA-STS policy first. That's only
tested. The policy isn't fetched, and the wait doesn't allow for how long senders keep it. A CNAME
at `_mta-sts`, or a subdomain's policy, gets no warning.

## Mail's text

Mail's text is looked up at `_dmarc`, under `_domainkey`, and at any name that pasted SPF text gives
in `include:` or `redirect=`. A CNAME on the way from such a name to pasted text stays an alias, and
follows its target, so its own tick is grayed out.

A step can still replace such an alias: one of mail's own names, such as `mail`, or `www` or a
wildcard that you tick or untick by hand. Adding `mail` also takes it from a wildcard's text. The
notice then says which name loses its text and at which step, and isn't green. Text is never edited
or copied, so add it yourself. `*._domainkey` there stands for any key that a wildcard answers for.

Other lookups aren't watched. So `mail CNAME @` loses the SPF text for mail from someone@mail with
no warning, and a name in SPF's `%{…}` macros isn't followed.

## The wait after dig

Through a cache, `dig` shows only what's left of a TTL. A row has its form if it starts with a full
name with its final dot, a TTL and `IN`, with spaces or tabs between them and no `$ORIGIN` above it.
If any row has, even one that's left out, the wait is at least 4 hours, and its step says why. That
goes for a move that would have had no wait too. No record's TTL changes for this.

A zone file or a table in that form gets the same wait. A true TTL of over 4 hours can still be
missed, and the exports have the TTLs that `dig` showed, so look in the panel.

## Rows that are switched off

A row is unread if it has Disabled, Inactive, Paused or Off under the heading Status or State, or No
under Enabled or Active, in any letter case. A column about a proxy doesn't count. Where a row's
cells may have slipped, as when an empty one leaves no line, such a word counts in any cell. Under
a name's, a value's or a proxy's heading, it then only counts if the row has no status in its place.
Other words and headings aren't known, and a switch that isn't copied as text can't be seen. All of
this is only tested.

## Text on several lines

A paste can't always tell two text values from one that was split, so the page refuses instead of
guessing. A line break between a closing quote and an opening quote, or inside a CSV cell, is only
joined if:

- it's inside a zone file's round brackets, or
- it falls partway through a DKIM key, or
- the piece just before it is exactly 255 bytes, once its escapes are read.

A row with any other such break is unread, gives no record and blocks export. To mend it, use a row
for each value, or put the pieces of one value on one line. Pieces on one line are always joined,
and so is a line that wraps inside open quotes in a table or a zone file, unless it could be a row
of its own.

Brackets count when they're closed and hold quoted pieces, and not in a CSV cell, a row that fits a
table's header or one that starts with its type. The key is what follows `p=`, and the next line has
to fit in what's left of its length. A key without quotes is rejoined in the same way.

A key that has lost only its outer quotes loses those between its pieces too, with or without
`v=DKIM1`. Its row is unread if any others are left, except in a note such as `n="new"`. Other text
that doesn't start with a quote keeps its quote marks.

In a table that was copied a cell to a line, a value's second line looks like the next cell. So a
row is unread if a line that could be part of a value would be dropped, as under Actions or Note.
That goes for a key without quotes too. In a text record's row, it's any line but a known button or
status, such as Edit or Active. In another row, it's one with a digit or a dot. If the line really
is a note or a date, delete it.

A comment or a border is unread if it's just below a line that ends in text without quotes, since it
could be the rest of that text. A blank line between them settles it.

It can still be wrong, so compare **As read** with the panel wherever a row is marked "Rejoined":
- A whole value that happens to end in a piece of 255 bytes is joined to the value below it.
- A key that was cut short is joined to a value below it that could be more of the key.
- Two values on one line, or inside one pair of brackets, are joined.
- So are two lines inside one pair of quotes in a table, as a spreadsheet copies a cell that has two
  values without quotes. That looks just like a wrap. Export it as CSV instead.
- A spreadsheet's `"say ""hi"""` looks like pieces too, and loses its inner quotes. CSV keeps them.
- One value that was split anywhere else is refused, though it's sound.

A line can also be passed over wrongly. **As read** lists those that were skipped between rows.
- A value's second line is taken for a button or a status if it looks just like one. So it is for a
  comment, after a blank line or a closing quote.
- In a table copied a cell to a line, with Value before Type, the first row's first line is taken
  for a heading if its value has two lines and that one is plain words.

## Rows with no name

A panel's empty name is the domain's own, and a zone file's indented row has the name of the row
above, even if that one is left out. Where the paste can't settle which, the row is unread, and the
notice says to type `@` as its name. That's so:
- In a table that was copied a cell to a line, or whose columns are divided by spaces, if the row
  would be whole without a name. A host called `2024` or `edit` can be caught by this, and then
  needs its full name.
- With no header, if there's room for an empty name, and what would be the name could be the TTL or
  the start of the value.
- If it's indented, the row above isn't the domain's, and nothing shows that it's a zone file's.
  What shows that is `$ORIGIN`, `$TTL` or `IN`, or single spaces between its words and no header.
- If its name is a dash.

That's only tested, on 20,000 drawn tables. It can still be wrong:
- Where an empty cell leaves no trace and the table has notes, a note or a text of one word can be
  taken for an empty name. The next row's name can be taken for a value that's missing.
- With no header, a number that starts an indented row or follows its type is a TTL, even if it's a
  name beside a checkbox's empty cell.
- Below a zone file, a panel's row with no header, TTL or button gets the name of the row above.
- Indented text with no TTL or `IN` before its type loses its first word to the name, if that starts
  with `_` or the rest is in quotes.

## One paste below another

A row that doesn't line up with the header above it is read as if there were none. One that does
line up is still unread if it seems to be from another paste:
- Its name or its value looks like a TTL or `IN`, and a cell that would be dropped could be the real
  one. So it is if its priority looks like a TTL, or its type seems to be in another column.
- It has a number or a setting under Actions.
- It would have no TTL, but has a whole number of minutes, such as 3600, in a column that isn't read
  and where the table's first row has no number.

That's only tested, on 20,000 drawn tables. A row can fit by chance, and is then misread: its TTL is
dropped under a column of IDs, and its name and value can change places. So paste each table with
its own header.

## Comments

A zone file's comment starts at a semicolon outside quotes and ends with its line. What it says
changes no record and hides no row, which is only tested, on 10,000 drawn files. Text without quotes
is the exception: a space and a semicolon after it make its row unread, and a semicolon with no
space before it is kept as text, as in `v=DMARC1; p=none`. A row that fits a table's header has no
comment, unless it's a zone file's row whose value goes on to the next line.

## Notes in a table

In a row that fits its header, a bracket in a note or in text without quotes is only a character of
that cell. So is a semicolon that doesn't divide the columns, even at the start of the row. Such a
row gives its own record, and so does the row below it. A row with a stray quote mark gives its own
record, or it's unread:
- Where bars divide the columns, an inch mark, as in `12"`, hides no bar. A row is unread if another
  lone mark has a bar after it. So is a short row in a table with notes, if it would also fit when
  it's cut at a bar inside its quotes.
- In CSV, a row is unread unless the cell with the mark is quoted as CSV requires. Lines that each
  have a type are never one row.
- Among gaps, a row that lacks a cell is unread if a note could be a piece of its quoted text, or a
  comment that hides its other cells. A dash in each empty cell mends it.

That's only tested, on 15,000 drawn tables. Some finer points:
- Any column that the page doesn't know is taken for notes, apart from IDs, buttons, a class or a
  proxy. Where that's the first column, a row that was commented out is still a row if it fits.
- Text that starts with a bracket is taken for a zone file's if a quoted piece follows, or if the
  next line closes it. "Text on several lines" then applies.
- Two lone marks can still pass for a pair of quotes: in CSV if the first starts a value, and
  anywhere if the row has spare buttons after it.

## Where the brief is silent

- A domain with no MX record gets mail at its own address, so the plan adds an MX record, and the
  page asks whether one is missing from the paste. Other names with no MX record, such as a plain
  `www`, are taken to have no mailboxes. The exception is `mail`.
- The domain may be typed as the website's address, and a `www.` before it is dropped.
- Nothing is looked up. A name in another domain is the end of a route.
- Names such as `mail`, `imap` and `webmail` always go with the mail. Other hosts of mail stay with
  it, and names such as `cpanel` and `mta-sts` stay behind, unless they're ticked.
- A name that moves gives up all of its addresses, IPv6 included, and so does a route of mail that
  moves. A new server that has only a name becomes a CNAME, or an ALIAS where a CNAME isn't allowed.
- Text is never edited, not even SPF. There's advice if SPF has the old server's own address, or its
  `a` stands for a name that moves without the mail. Text without quotes loses the spaces around it.
  It's refused if its start or end could be a TTL, a button, a status, a zone file's comment or,
  where spaces divide the columns, the next cell, apart from the misreadings above. So is an SPF,
  DKIM or DMARC value with a row of dots in it, as a panel has shortened that.
- A panel's target that has a dot is a full name, unless it's unread for having two meanings. After
  `$ORIGIN`, a zone file's needs a final dot. A row below it is a panel's if it's CSV, is under a
  header, starts with its type, or has a TTL or a button after its type. Any other is the zone
  file's, so paste a panel's header with its rows.
- A missing TTL is taken as 4 hours, for the wait and in the zone file. A record that's pasted twice
  keeps its longer TTL. A name server may give a row with no TTL and no `$TTL` that of the row
  above, which could be longer.
- A TTL column counts seconds, unless its heading has a unit such as `(min)` or `(hours)`. With no
  header, an MX row is refused if its priority would be larger than the TTL beside it, as they may
  be swapped.
- An SRV record's numbers go by their labels or columns, and any that have neither are taken in the
  order priority, weight, port. A row is unread if a number's label is repeated or isn't known.
- Ticks lapse from the first step that a change to the plan alters.
- Names with accents have to be in their `xn--` form. A proxy's on or off switch isn't carried over.
- It's meant for a small business's domain. At 300 records, a keystroke takes about a third of a
  second, or up to 5 seconds if nearly all of them are aliases that need records of their own.

## The code

In site/src, `dns/` has records and how a name server answers, `reading/` turns a paste into
records, `moving/` plans and checks a move, `writing/` makes the exports, and `job/` ties those
together. None of them has a var or a view. The page is app.stet and `views/`.

Five files never run, and only say what the code is proved to do: dns/resolving.stet,
moving/delivery.stet, moving/harm.stet, reading/joining.stet and writing/forms.stet. They repeat the
code on purpose, so don't merge them with it.

It uses Stet's look, icons, tabs, menus, toasts, dialog, uploads, data_table, code_view and
diff_view. It leaves out panes, since the two columns have to stack on a phone, and combobox's
MultiSelect, since a server is nearly always one pasted address, and name servers are one pasted
line. It leaves out tooltips too, since why a name can't be retired has to show on a phone. The
routes are drawn by hand, as there's no part for charts.
