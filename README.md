# Domain Records Moving Day

This page is for a freelancer who has to move a restaurant's website without losing its email. You
paste the domain's DNS records from its hosting panels, and name the old and new web servers. The
page notices if mail depends on a name that's about to move, and gives you replacement records and
an ordered checklist. It runs in the browser, with no server, and keeps one move at a time there.
Read its [limits](#limits) before you rely on it.

## Trying it

Run `stet run --watch`, and open http://127.0.0.1:8080. The page opens on an example, and its menu
has three more. To make a move of your own:

1. Press **Start a new move**, and type `luna.example` as the domain.
2. Paste these records. Tables, CSV exports, zone files and the output of `dig` can follow one
   another. Paste each table with its header if you can.

       Type   Name  Value         TTL
       A      @     203.0.113.10  3600
       CNAME  www   @             3600
       MX     @     0 @           3600

3. Type `203.0.113.10` as the old server, and `198.51.100.7` as the new one. A server can be given
   by its addresses, a host name or both.
4. Let the mail and the name servers stay. You could instead move the mail too, or name new name
   servers and paste their panel's records.

This MX record sends mail to the website's own address, so the notice above the results says:

    Caught: mail for @luna.example depends on a name that's about to move.
    This plan separates them first, so mail arrives where it does today, after every step.

**Checklist** has these steps. Each lists any edits to make in the panel, and you tick them in
order.

    1. Add mail.luna.example for mail
    2. Send mail for @luna.example to mail.luna.example
    3. Lower the TTLs to 5 minutes
    4. Wait 1 hour
    5. Check that the site is ready on 198.51.100.7
    6. Point luna.example at the new server
    7. Open the website, and send a test email each way
    8. Put the TTLs back

**Don't paste the panel again during the wait.** The page would take the edited records for the old
ones, drop the wait and turn the notice green, while senders still remember the old ones.

**New records** shows where the steps end, as a list, a zone file or a comparison, and has a backup.
**As read** shows what was made of each row. A row that can't be read is *unread*, and blocks export
until you mend it or leave it out. **Routes** draws where visitors and mail go today, after a
careless move and after the planned one. Untick a name there to leave it behind, or retire it.

## What's proved, and what's only tested

The page makes a plan in two parts. A planner proposes the steps, and a separate check
(site/src/moving/plan.stet) judges them. If they fail it, there's nothing to export. So each rule
below is held in one of these ways:
- **Proved** means that Stet's prover has shown it for every input.
- **Proved of the check** means that it's checked on every plan, and that the check is proved to let
  nothing through that breaks it. It holds after each whole step, but not between two edits of one.
- **Checked** means that the check looks at it on every plan, but by code that's only tested.
- **Only tested** means that it held for the cases that were tried. The tests' pastes were written
  by hand in the shapes that panels use, and weren't captured from real ones.

**The proofs are about the records as the page read them.** Finding a row's name, value and TTL is
only tested, on thousands of random pastes. A misread row is planned for as it was misread, and can
lose text or mail with no warning. The proofs don't rule out a panic either.

That the planner always passes the check is only tested, on random moves that a separate model of a
name server also judges. Of those, 10,000 only move a small, tangled domain, 4,000 also change the
name servers, and 5,000 retire names. The advice, everything on the screen, opening a move that an
earlier version saved, and any rule that this section doesn't name are only tested too.

**Within the pasted records, mail reaches the same addresses unless you move it.** That covers mail
for the domain, for each name with an MX record, and for an alias called `mail`. It covers any other
alias that shares MX records, unless it has a mail app's name such as `imap` or `email`. If a
wildcard gives them MX records, it covers `mail` and each mail host that the plan adds.
- Proved of the check: mail that stays reaches exactly the addresses and outside hosts that it did,
  at the same priorities. If you move mail, the only change is that the new server takes the old
  one's place, at the same priority. No route vanishes, and by the end none leads to the old server.
- There's one exception. `mail` and an added host may do without MX records, if those all led to the
  name's own address, or to the two servers when mail moves.
- Proved of the check: mail for `mail` that stays loses no address or outside host, even if only a
  wildcard's address answers for it. It may then gain an address.
- Proved: the page follows aliases and wildcards to the addresses and MX records that a name server
  would give. It rightly tells whether those are the old server or the new.
- Proved: the plan is made for the two servers and the ticked names, leaving out any retired one.
- Proved: the notice isn't green while an MX record's host is in the domain, and leads to a name
  there that has no address.
- Checked: the rules for mail also hold for mail's SRV records, and for mail apps' names that have a
  record. The ticked names end at the new server, and the rest stay put unless they're retired.
- Only tested: reading the domain and the servers that you type, which names show as ticked, telling
  which are mail apps', and which hosts the notice names.

**Nothing is switched until the earlier steps have left other servers' caches.**
- Proved of the check: every switch comes after a wait, if any step lowers TTLs, gives an alias a
  record of its own or sees to mail that stays. Those steps all come before that wait.
- Proved of the check: the wait is at least the TTL of each record that those steps replace. If they
  add a mail host, that goes for any wildcard's address or alias too. If they add a domain's first
  MX record, it's at least 4 hours, or longer if an SOA record lets "there's no MX record" be
  remembered for longer. Here and elsewhere, a missing TTL counts as 4 hours.
- Proved of the check: if a row was found to have `dig`'s form, every switch comes after a wait of
  at least 4 hours.
- Proved of the check: apart from its TTL, only a switch edits a moving name's address or alias.
- Only tested: that such a wait is enough for mail that stays, against a model of a sender that
  remembers old answers. So are telling `dig`'s form, reading an SOA record's time, that mailboxes
  are made before mail moves, and the page's ticks and its clock.

**Alias loops, and aliases that conflict with other records, block export.**
- Proved: there's no plan unless the records are free of both, as pasted and after each step. A
  CNAME has its name to itself and isn't at the top of the domain, and an ALIAS shares its name with
  no address or other alias. Following aliases always ends, and sound records get no complaint.
- Only tested: that the page hides its exports when there's no plan.

**Every pasted line is in a record, in an unread row, or skipped for a stated reason.**
- Proved: each line is in just one of those, and there's no plan while an unread row hasn't been
  mended or left out. Each row that's read gives one of the plan's records, or repeats one whose TTL
  is at least as long.
- Proved: a line that's skipped by itself is blank, a comment, a border, buttons, a header, or a
  zone file's `$ORIGIN` or `$TTL`. Only a header is skipped as several lines.
- Only tested: telling what's a header or a button. It isn't proved that all of a row reaches its
  record.

**Long text values survive character for character.**
- Proved: a cell of quoted pieces on one line gives just the bytes that they spell, and one with no
  quotes in it is kept as it is. A cell with line breaks only gives a text record if each break
  follows a piece of 255 bytes or falls partway through a key.
- Proved of the check: no step adds, removes or alters text, a name server, or a record such as a
  CAA. A change of name servers has its own rules, below.
- Proved: a value of any length, when it's quoted for a zone file, reads back byte for byte, and no
  piece is over 255 bytes.
- Only tested: joining lines inside a zone file's brackets or open quotes, and joining a key that
  has no quotes. So is that a value which may be joined always is, and comes out whole.

**After every step, a lookup of [mail's text](#mails-text) finds what it did, or the notice warns.**
- Proved: the notice isn't green if any step leaves one of those lookups without a text record that
  it found, by way of aliases and wildcards as a name server would.
- Only tested, on 5,000 random moves: finding the names that are looked up, which of them the notice
  names, and that the aliases on the way stay and can't be retired.

**The exports say what the plan does.**
- Proved: the list and the zone file have each final record once and no other, with its type, value
  and TTL, and its name without the domain. After a change of name servers, they leave out just the
  domain's own NS and SOA records. The backup has all of the first paste's records in the same way.
- Proved: the checklist's text has each step once and in order, with a line for each edit. Making a
  step's edits gives just the records that were checked for it, and a wait's title is its length.
- Proved: the checklist, the zone file and the backup quote every line of each row that was left out
  of the first paste, near the top, and as comments in the last two. Step 2 of a change of name
  servers quotes those of the second paste.
- Checked: each step edits only the name or the TTLs that it's about, though one that adds a mail
  host may add a wildcard under it.
- Only tested: that the notice counts the rows that were left out, and says that the plan doesn't
  protect them. So are the checklist's other words, that a zone file can be pasted back, and getting
  all of this onto the screen, into a download and onto the clipboard.

**From a [change of name servers](#changing-the-name-servers) until its wait ends, both panels hold
the same records,** apart from the domain's own NS and SOA records and the text that you kept.
- Proved of the check: the change's four steps come first and in order, and the wait is long enough.
  If the name servers stay, there are none. After step 2's edits, the new panel has a match for each
  old record, and each of its records matches an old one, TTL included. Its own NS and SOA records
  and the kept text are as they were. Steps 1, 3 and 4 change neither panel.
- Proved of the check: the rules for mail hold for the old panel, and for the new one from step 3
  on, each against the old panel as pasted. For that, the new panel is taken to be the old one's
  records with its own NS, SOA and kept text, which is what step 2 makes it.
- Proved: records only match if they have the same name and type, and the very same value unless
  it's one such as a CAA's.
- Proved: there's no plan unless the new name servers are two or more, different, outside the domain
  and not the set in the old panel's own NS records. The new panel is a reading of the whole second
  paste and nothing else, with no loop or conflict, and no unread row that hasn't been left out of
  that paste.
- Proved: what's kept is ticked text that only the new panel has. It's never SPF or DMARC, a second
  record at a `_domainkey` name, or at the name of an old CNAME. It doesn't hide a wildcard from its
  own name or one above it, unless that name has an underscore.
- Proved: the notice isn't green unless the new panel, as pasted, sends the domain's mail to just
  the addresses and outside hosts that the old one does, and to at least one.
- Only tested: that notice's words, ignoring a host's letter case in a value such as a CAA's, and
  telling SPF, DMARC and a `_domainkey` name. So is that all other ticked text is kept, and that a
  matched panel gets no edits when it's pasted again.

**The last step removes only addresses and aliases, and only those of names that you
[retired](#retiring-a-name).**
- Proved of the check: there's one such step if any name is retired, and otherwise none. It adds
  nothing, and removes just the retired names' pasted A, AAAA, CNAME and ALIAS records. No other
  step edits those, even for a TTL, apart from copying them to a new panel.
- Proved of the check: that step doesn't change where the domain or `www` leads, or any name that a
  remaining MX, SRV, NS or alias record points at. The rules for mail hold after it too.
- Proved: a name is only retired if it's marked for this domain, leads to the old server, and is
  neither the domain nor `www`. Marking a name, or taking that back, changes nothing else that you
  entered.
- Only tested: which names are offered, and which others are refused. It isn't proved that an old
  alias of a retired name has left other servers' caches by the last step.

## Limits

Unless it says so here, none of these blocks export, and the notice may be green.

**A row can be misread,** so compare **As read** with the panel.
- A cell under a heading that the page doesn't know is dropped. Only a table that was copied a cell
  to a line is checked for dropped words. A column of domains isn't read, so another domain's rows
  in the same export become this one's.
- A TTL heading such as `TTL (min.)` is read as seconds, and one such as `TTL in seconds` is
  dropped. Either can cut the wait short.
- With no header, text that's a number can change places with its TTL, and an MX row with no
  priority gets its TTL as one. A button such as "Add TXT record" becomes a record.
- A row of another paste can fit the header above it by chance. Its TTL is then dropped under a
  column of IDs, and its name and value can change places.
- Where bars divide the columns, text without quotes can be cut at a bar. In CSV, a cell without
  quotes can be cut at the comma or semicolon that divides the columns. Two lone quote marks can
  pass for a pair, as [Notes in a table](#notes-in-a-table) says.
- Where gaps divide the columns, a row with an empty cell is read as if it had no header. Its ID can
  then become its TTL, and a note that starts with a word such as SPF can become a record.
- A record that's [switched off](#rows-that-are-switched-off) is taken to be live if the panel has
  other words for that, or its switch isn't copied as text. A proxy's on or off switch isn't carried
  over.
- A record of the old type SPF is read as TXT. A change of name servers can then leave two SPF
  texts, or none.
- A CAA value without quotes is cut at its semicolon, when it's read with no header or when the zone
  file is loaded. A CAA, SOA or HTTPS value is passed on as it was read, so a host in it that has no
  final dot may mean another host in the zone file.

**A row can get the wrong name.**
- Where an empty cell leaves no trace and the table has notes, a note or a text of one word can be
  taken for an empty name. The next row's name can be taken for a value that's missing.
- With no header, a number that starts an indented row or follows its type is a TTL, even if it's a
  name beside a checkbox's empty cell.
- Below a zone file, a panel's row with no header, TTL or button gets the name of the row above.
- Indented text with no TTL or `IN` before its type loses its first word to the name, if that starts
  with `_` or the rest is in quotes.

**Text can be wrongly joined or passed over.** Look in **As read** at each row that's marked
"Rejoined", and at the lines that were skipped.
- A whole value that happens to end in a piece of 255 bytes is joined to the value below it. So is a
  key that was cut short, if that value could be more of the key. One value that was split anywhere
  else is unread, though it's sound.
- Two values on one line, or inside one pair of brackets, are joined. So are two lines inside one
  pair of quotes in a table, as a spreadsheet copies a cell that has two values without quotes. A
  spreadsheet's `"say ""hi"""` looks like pieces too, and loses its inner quotes. Export a
  spreadsheet as CSV instead.
- A value's second line is taken for a button or a status if it looks just like one. So it is for a
  comment, after a blank line or a closing quote.
- In a table copied a cell to a line, with Value before Type, the first row's first line is taken
  for a heading if its value has two lines and that one is plain words.

**Mail can be harmed in ways that the page doesn't see.**
- A mistyped domain makes your own mail host look like an outside one. The only sign is that the
  notice asks you to check the mail provider.
- When mail moves, SPF that covers the old server by a range or an `include` gets no advice.
- If mail reaches the old server through an outside filter, the notice says that it stays, though
  `mail` is switched, and no step makes the mailboxes.
- Names such as `smtp-out` and `imaps`, and a calendar's SRV record, follow the website. A mail
  app's name that only a wildcard answers for isn't protected either.
- Only the lookups of [mail's text](#mails-text) are watched. So `mail CNAME @` loses the SPF text
  for mail from someone@mail with no warning, and a name in SPF's `%{…}` macros isn't followed.
- An MTA-STS policy isn't fetched, and the wait doesn't allow for how long senders keep it. A CNAME
  at `_mta-sts`, or a subdomain's policy, gets no warning.

**The wait can be too short,** and not only if you paste the panel again during it.
- After `dig`, a true TTL of over 4 hours can be missed, and the exports have the TTLs that `dig`
  showed, so look in the panel.
- A name server may give a row with no TTL and no `$TTL` that of the row above, which could be over
  4 hours.
- The page doesn't know whether DNSSEC is on, so its clock doesn't time the 2 days for that.

**Retiring a name can take more away than you meant.**
- A wildcard that answers for `mail` can be retired if there's a wildcard MX record, and mail apps
  then find no address. Retiring `mta-sts` takes its policy away, and retiring a name that has no MX
  record ends any mail for it. A name that only an HTTPS record points at isn't protected.
- The page goes by the paste, even if you've already switched a name that you retire. Taking a mark
  back after the last step doesn't say to put the name's records back.

**Look twice at these.**
- Pasting the new panel again changes step 2, so ticks lapse from there. Check your work before step
  3, and don't paste it after step 5, as step 2 would then undo the later steps.
- The name luna.example.luna.example is listed as `luna.example`, which isn't the website's record.
- "Add a file" adds to what's pasted, the example included, so clear that first.
- A row that you leave out stays left out for the next domain that has the same row.

**It's meant for a small business's domain.** At 300 records, a keystroke takes about a third of a
second, or up to 5 seconds if nearly all of them are aliases that need records of their own. Stet's
pages are experimental, and this one has only been tried in Chromium. No real name server has loaded
one of its zone files.

## How a move is planned

- Nothing is looked up. A name in another domain is the end of a route.
- The domain may be typed as the website's address, and a `www.` before it is dropped. Names with
  accents have to be in their `xn--` form.
- A name that moves gives up all of its addresses, IPv6 included, and so does a route of mail that
  moves. A new server that has only a name becomes a CNAME, or an ALIAS where a CNAME isn't allowed.
- Names such as `mail`, `imap` and `webmail` always go with the mail. Other hosts of mail stay with
  it, and names such as `cpanel` and `mta-sts` stay behind, unless they're ticked.
- Ticks lapse from the first step that a change to the plan alters, as retiring a name can.

### Mail's names

A domain with no MX record gets mail at its own address, so the plan adds an MX record, and the page
asks whether one is missing from the paste. Other names with no MX record, such as a plain `www`,
are taken to have no mailboxes, apart from `mail`. So are aliases with another mail app's name, such
as `imap`, `mail2` or `mail.shop`.

The step that gives `mail` or an added mail host its own address also gives it copies of the MX
records that it shared, unless all of that mail goes to that address anyway. If only a wildcard's
address answers for `mail`, and that moves while mail stays, the plan adds `mail` where it leads
today, and `*.mail` too if a record points under it. The plan only makes `mail` a mail host if the
name keeps each address that it had, though it may gain others, such as the old server's IPv6 one.
Otherwise it uses `mail2`.

The notice names each MX record's host in the domain that leads neither to an address nor to an
outside host. When the domain's mail goes outside it, the notice names the first such host by
priority, and asks you to check that it's the mail provider, though it may still be green.

If the paste has a text record at `_mta-sts`, each step that changes a host in the domain's MX
records, or adds the first one, says to add that host to the MTA-STS policy first.

### Mail's text

Mail's text is looked up at `_dmarc`, under `_domainkey`, and at any name that pasted SPF text gives
in `include:` or `redirect=`. A CNAME on the way from such a name to pasted text stays an alias, and
follows its target, so its own tick is grayed out.

A step can still replace such an alias: one of mail's own names, such as `mail`, or `www` or a
wildcard that you tick or untick by hand. Adding `mail` also takes it from a wildcard's text. The
notice then says which name loses its text and at which step. `*._domainkey` there stands for any
key that a wildcard answers for.

Text is never edited or copied, not even SPF, so do that yourself. There's advice if SPF has the old
server's own address, or its `a` stands for a name that's retired, or that moves without the mail.

### The wait after dig

Through a cache, `dig` shows only what's left of a TTL. A row has its form if it starts with a full
name with its final dot, a TTL and `IN`, with spaces or tabs between them and no `$ORIGIN` above it.
Any row of either paste counts, even a zone file's, a table's or one that's left out. The wait of at
least 4 hours then says why, and is added to a move that would have had none.

### Changing the name servers

The choice starts at stay, and belongs to one domain. While they stay, whatever was entered for a
change is ignored. The new name servers have to be host names. The second paste may be empty. It's
read by the same rules as the first, and is never merged with it. Routes and the web servers go by
the first paste.

The checklist begins with four more steps. The rest are made in the new panel, and the old panel is
never edited.

1. Turn DNSSEC off at the registrar, if it's on, 2 days before step 3.
2. Make the new panel match the old one, by removals, then additions, then TTLs. Host names match in
   any letter case, and text character for character, however it's split. A missing TTL is entered
   as 14400, since the new panel's default may be another, though the later steps and **New
   records** call it "default". The new panel's left-out rows are to be deleted by hand.
3. Change the name servers. An old record that wasn't pasted, or was left out, stops working.
4. Wait 2 days, or the longest TTL of the domain's own NS records in the old panel if that's longer.

The later wait allows for either panel's SOA record. The domain's own NS and SOA records are never
compared, copied or removed, and the **Changes** comparison leaves them out on both sides. A
subdomain's are like any others.

The notice says where the new panel, as pasted, would send the domain's mail, if that's another
place or lacks one of today's. It warns too if neither panel has anywhere to send it. Other
priorities alone don't count.

A text record that only the new panel has can be ticked. It then stays as it is, and is in **New
records**, unless it's refused for one of the reasons that are proved above.
- SPF and DMARC are told by `v=spf1` or `v=DMARC1` at the start, whatever the name. Of two new
  records at one `_domainkey` name, the first that's ticked is kept.
- Text is also refused if it would hide a wildcard from a name with an underscore that a record
  points at, as with `MX 10 _mx` and `* A`. Keeping it would lose that mail.
- The later steps make room for kept text. A name that has some becomes an ALIAS where it would have
  become a CNAME, and text at or under `mail` can make the plan use `mail2`.

### Retiring a name

A name that leads to the old server can be marked as retired in **Routes**, and that can be taken
back. It then isn't switched, whether it was ticked or not, and the checklist ends with "Remove the
retired names". There's a checklist even if no name is ticked. A mark outlasts a reload, and counts
for nothing while the name doesn't lead to the old server, or can't be retired.

These can't be retired, and Routes says why:
- The domain itself, `www`, and a wildcard that answers for `www`.
- A name that the rules for mail protect, whether mail stays or moves. That's a mail app's name, an
  alias that shares MX records, as `ftp CNAME @` does, and any name or wildcard on the way to a mail
  host. So is one on the way to `mail`, unless MX records take that name's mail elsewhere.
- The target of an NS or SRV record, or of an alias such as `_dmarc` that starts with an underscore.
  After a change of name servers, the domain's own NS records are taken to be the new panel's.
- An alias on the way to mail's text, or the name where it finds that text.
- Any of the names that keep a wildcard from answering for `mail`, `www` or a record's target, as
  `a.shop` does with `MX 10 b.shop` and `* A`.

An alias of a retired name gets a record of its own first, unless it's retired too. That leads to
the new server if it's ticked, and to the old one if it isn't. A retired alias follows its target
until the last step, so it may reach the new server meanwhile. The advice says where a wildcard will
lead a retired name that has no records left, and whether its HTTPS record has address hints.

## How a paste is read

- A panel's target that has a dot is a full name. After `$ORIGIN`, a zone file's needs a final dot.
  A row below it is a panel's if it's CSV, is under a header, starts with its type, or has a TTL or
  a button after its type. Any other is the zone file's.
- A row is unread if its target has a dot but no final one, no `$ORIGIN` settles it, and a pasted
  record has just that short name, as with `MX 10 in.eu` beside `in.eu CNAME @`. The notice says how
  to write each meaning. A wildcard or an unread row doesn't count as having the name.
- A TTL column counts seconds, unless its heading has a unit such as `(min)` or `(hours)`. With no
  header, an MX row is unread if its priority would be larger than the TTL beside it, as they may be
  swapped. A record that's pasted twice keeps its longer TTL, and one with none has 4 hours in the
  zone file.
- An SRV record's numbers go by their labels or columns, and any that have neither are taken in the
  order priority, weight, port. A row is unread if a number's label is repeated or isn't known.
- Text without quotes loses the spaces around it. It's unread if its start or end could be a TTL, a
  button, a status, a zone file's comment or, where spaces divide the columns, the next cell. So is
  an SPF, DKIM or DMARC value with a row of dots in it, as a panel has shortened that.

### Rows that are switched off

A row is unread if it has Disabled, Inactive, Paused or Off under the heading Status or State, or No
under Enabled or Active, in any letter case. A column about a proxy doesn't count. Where a row's
cells may have slipped, as when an empty one leaves no line, such a word counts in any cell. Under a
name's, a value's or a proxy's heading, it then only counts if the row has no status in its place.

### Text on several lines

A paste can't always tell two text values from one that was split, so the page refuses instead of
guessing. A line break between a closing quote and an opening quote, or inside a CSV cell, is only
joined if:
- It's inside a zone file's round brackets. Those count when they're closed and hold quoted pieces,
  and not in a CSV cell, a row that fits a table's header or one that starts with its type.
- It falls partway through a DKIM key. The key is what follows `p=`, and the next line has to fit in
  what's left of its length. A key without quotes is rejoined in the same way.
- The piece just before it is exactly 255 bytes, once its escapes are read.

A row with any other such break is unread. To mend it, use a row for each value, or put the pieces
of one value on one line. Pieces on one line are always joined, and so is a line that wraps inside
open quotes in a table or a zone file, unless it could be a row of its own.

A key that has lost only its outer quotes loses those between its pieces too, though it needs
`v=DKIM1` if they're on separate lines. Its row is unread if any others are left, except in a note
such as `n="new"`. Other text that doesn't start with a quote keeps its quote marks.

In a table that was copied a cell to a line, a value's second line looks like the next cell. So a
row is unread if a line that could be part of a value would be dropped, as under Actions or Note.
That goes for a key without quotes too. In a text record's row, it's any line but a known button or
status, such as Edit or Active. In another row, it's one with a digit or a dot. If the line really
is a note or a date, delete it.

A comment or a border is unread if it's just below a line that ends in text without quotes, since it
could be the rest of that text. A blank line between them settles it.

### Rows with no name

A panel's empty name is the domain's own, and a zone file's indented row has the name of the row
above, even if that one is left out. Where the paste can't settle which, the row is unread, and the
notice says to type `@` as its name. That's so:
- In a table that was copied a cell to a line, or whose columns are divided by spaces, if the row
  would be whole without a name. A host called `2024` or `edit` can be caught by this, and then
  needs its full name.
- With no header, if there's room for an empty name, and what would be the name could be the TTL or
  the start of the value.
- If it's indented, the row above isn't the domain's, and nothing shows that it's a zone file's.
  What shows that is `$ORIGIN`, `$TTL` or `IN`, or single spaces between its words and no header.
- If its name is a dash.

### One paste below another

A row that doesn't line up with the header above it is read as if there were none. One that does
line up is still unread if it seems to be from another paste:
- Its name or its value looks like a TTL or `IN`, and a cell that would be dropped could be the real
  one. So it is if its priority looks like a TTL, or its type seems to be in another column.
- It has a number or a setting under Actions.
- It would have no TTL, but has a whole number of minutes, such as 3600, in a column that isn't read
  and where the table's first row has no number.

### Comments

A zone file's comment starts at a semicolon outside quotes and ends with its line. What it says
changes no record and hides no row. Text without quotes is the exception: a space and a semicolon
after it make its row unread, and a semicolon with no space before it is kept as text, as in
`v=DMARC1; p=none`. A row that fits a table's header has no comment, unless it's a zone file's row
whose value goes on to the next line.

### Notes in a table

In a row that fits its header, a bracket in a note or in text without quotes is only a character of
that cell. So is a semicolon that doesn't divide the columns, even at the start of the row. Such a
row gives its own record, and so does the row below it. A row with a stray quote mark gives its own
record, or it's unread:
- Where bars divide the columns, an inch mark, as in `12"`, hides no bar. A row is unread if another
  lone mark has a bar after it. So is a short row in a table with notes, if it would also fit when
  it's cut at a bar inside its quotes.
- In CSV, a row is unread unless the cell with the mark is quoted as CSV requires. Lines that each
  have a type are never one row.
- Among gaps, a row that lacks a cell is unread if a note could be a piece of its quoted text, or a
  comment that hides its other cells. A dash in each empty cell mends it.

That's only tested, on 15,000 drawn tables. Some finer points:
- Any column that the page doesn't know is taken for notes, apart from IDs, buttons, a class or a
  proxy. Where that's the first column, a row that was commented out is still a row if it fits.
- Text that starts with a bracket is taken for a zone file's if a quoted piece follows, or if the
  next line closes it. "Text on several lines" then applies.
- Two lone marks can still pass for a pair of quotes: in CSV if the first starts a value, and
  anywhere if the row has spare buttons after it.

## The code

    stet prove          # proves the claims
    stet test           # runs the tests, of which the page's need Chromium
    stet release        # writes the site to site/dist

In site/src, `dns/` has records and how a name server answers, `reading/` turns a paste into
records, `moving/` plans and checks a move, `writing/` makes the exports, and `job/` ties those
together. None of them has a var or a view. The page is app.stet and `views/`.

Five files never run, and only say what the code is proved to do: dns/resolving.stet,
moving/delivery.stet, moving/harm.stet, reading/joining.stet and writing/forms.stet. They repeat the
code on purpose, as do the other spec functions and the tests' model in `moving/model/`, so don't
merge them with it.

It uses Stet's look, icons, tabs, menus, toasts, dialog, uploads, data_table, code_view and
diff_view. It leaves out panes, since the two columns have to stack on a phone, and combobox's
MultiSelect, since a server is nearly always one pasted address, and name servers are one pasted
line. It leaves out tooltips too, since why a name can't be retired has to show on a phone. The
routes are drawn by hand, as there's no part for charts.
