# Reviews

## 2027-01-09, at 85c1e7f

**Tried.** In Chromium: retiring and taking back, ticks and the wait's dialog, two tabs, Undo, a
reload, full storage, the same file twice, a CSV file with a BOM, and a phone's width. Through a
throwaway caller of the same code: pastes shaped like cPanel's, Cloudflare's and BIND's, 60,000
drawn tables with known answers, 300 records, and 63,750 bytes of text. Also 30,000 drawn moves,
with retired names, judged by a name server written for this review. No proved rule broke, the
planner always passed its check, and nothing panicked or was slow.

**Found.** Six bugs, worst first, each seen in the page. None blocks export or gives an unread row.
The domain is luna.example, the move is from 203.0.113.10 to 198.51.100.7, and mail stays. A `→`
stands for a tab.

### 1. A paste below a table is misread, and loses its text, its names or its TTLs

README.md says that pastes "can follow one another, with or without their headers", and SPEC.md that
text survives and mail reaches the same addresses. Each second paste here should be read as it is
when there's no header above it, or else be unread.

    Name→Type→Value→Actions
    @→A→203.0.113.10→Edit
    @→MX→10 mx.post.example→Edit

    @→TXT→3600→v=spf1 include:post.example -all

The notice is green, and New records has `@ TXT 3600`. The SPF text is gone.

    ID→Name→Type→Value
    1→@→A→203.0.113.10
    2→@→MX→10 mx.post.example

    shop→IN→MX→0 luna.example.
    _dmarc→IN→TXT→"v=DMARC1; p=reject"

Both of the zone file's records are put at in.luna.example. The checklist edits `in MX`, which
doesn't exist, so mail for @shop follows the website. The notice says that mail arrives where it
does today.

    Name→Type→Value→Actions
    @→A→203.0.113.10→Edit

    @→MX→0 luna.example→86400

The wait should be 1 day. It's 4 hours, and the MX record's TTL becomes "default", so senders can
deliver to the new server for 20 hours.

### 2. With no header, a row with an empty name can get its TTL as its name

README.md says that a panel's empty name is the domain's own. So each row should be at `@`, or be
unread.

    ,A,3600,203.0.113.10
    ,MX,3600,10 mx.post.example
    ,TXT,3600,v=spf1 include:post.example -all

The notice is green, and New records has the SPF text at 3600.luna.example and none at `@`. It's the
same with tabs and the TTL before the type, as in `→3600→TXT→v=spf1 include:post.example -all`.

    A→→3600→203.0.113.10
    MX→→3600→mx.post.example→10

The MX record is put at 3600.luna.example. The notice says that no MX record was pasted, and the
plan adds `@ MX 0 mail`, which would take the domain's mail from its provider to the old server.

### 3. A TTL column with a slightly different heading cuts the wait short

    Name→Type→Value→TTL (min.)
    @→A→203.0.113.10→240
    @→MX→0 luna.example→240

README.md says that a unit in the heading's brackets counts, so the wait should be 4 hours, as it is
under `TTL (mins)`. It's 5 minutes, and every TTL is exported as 240 seconds. `TTL (mins.)` does the
same.

With the heading `TTL in seconds` and both TTLs 86400, the wait should be 1 day. The column is
dropped, the wait is 4 hours, and the TTLs become "default". `TTL [seconds]`, `TTL Seconds`, `TTL:`
and `TTL ↑` drop it too. Either way, senders that remember the old MX record reach the new server.

### 4. Text that's a number, or has a bar in it, is exported as other text

README.md says that text without quotes is refused if it can't be told from a TTL. Each of these
should be exact or unread. Both notices are green.

    A→@→3600→203.0.113.10
    MX→@→3600→10 mx.post.example
    TXT→@→3600→12345678

New records has `@ TXT 3600`, and 12345678 is taken for its TTL.

    Name | Type | Value | Actions
    @ | A | 203.0.113.10 | Edit
    @ | MX | 10 mx.post.example | Edit
    @ | TXT | 1|www.luna.example | Edit

New records has `@ TXT 1`.

### 5. A wildcard that answers for `mail` can be retired, if there's a wildcard MX record

    @ A 203.0.113.10
    www CNAME @
    @ MX 10 mx.post.example.
    * A 203.0.113.10
    * MX 10 mx.post.example.

README.md says that a wildcard on the way to `mail` can't be retired. Routes offers it, and step 7
removes `* A`, with a green notice and no advice. Then mail.luna.example has no address, so a mail
app that's set to it stops working. Mail that's sent to it still arrives.

### 6. A name that repeats the domain is listed as if it were the domain

Such records come of typing a full name into a panel that adds the domain. Add
`luna.example A 203.0.113.10` to the ticket's paste, below its `$ORIGIN`, and retire
luna.example.luna.example. The last step should name that record so that it can't be mistaken. It
says "Remove luna.example A 203.0.113.10", which this page's own rule for panels reads as the
website's record.

### For the owner to decide

README.md or a claim names each of these gaps. Each was tried, and could hurt a user.

- **A name that an HTTPS record points at can be retired.** With `@ HTTPS 0 oldmenu.luna.example.`,
  retiring `oldmenu` leaves the website's HTTPS record pointing at nothing, with no advice. Nor is
  there any for retiring `mta-sts` while `_mta-sts` has text, which takes the policy away.
- **Mail apps' names that only a wildcard answers for aren't protected.** With `* A` and
  `mail A` at the old server, `imap` and `smtp` follow the wildcard to the new server, or vanish if
  it's retired. The notice is green, and the advice about phones only names the domain.
- **Some names are taken to have no mailboxes.** `email CNAME @` becomes `email A 203.0.113.10`
  with no MX record, so mail for someone@email goes to the old server and not the provider. Retiring
  `events A`, which has no MX record, ends its mail, though retiring `ftp CNAME @` is refused.
- **Retiring a name after switching it** takes a finished checklist back to "0 of 7", and the last
  step lists the old address, which the panel no longer has. Taking back a mark after the last step
  says "All moved in", while New records has a name that the panel has lost.
- **A mistyped domain is green.** With lunna.example and `@ MX 0 luna.example`, the plan does
  nothing for mail. The only sign is the sentence that asks you to check the mail provider.
- **The wait can be too short.** After `dig` it's 4 hours whatever the true TTL is, and the exports
  keep a leftover TTL such as 120. A zone file's row with no TTL gets 4 hours below one of 86400.
- **A CNAME at `_mta-sts` gets no warning** when the plan changes the MX host.
- **A status such as Suspended** is taken to be live, so that MX record is in New records.
- **Two text values can be joined,** on one line or in a spreadsheet's cell, as in
  `v=spf1 -allMS=ms123`. A spreadsheet's `"say ""hi"""` becomes `say hi`.
- **A host in an HTTPS or SOA value isn't completed.** `@ HTTPS 1 edge` under
  `$ORIGIN shop.luna.example.` points at edge.luna.example in the zone file. A panel's SOA hosts get
  no final dot there, so a name server would add the domain to them.

## 2027-01-09, at 6444ef5, a second review

**Tried.** What the review above left, in the released page in Chromium: a zone file's comments and
indented rows, empty names under a header, the SPF and CAA types, keys in pieces, aliases that lead
to text, the advice when mail moves, a panel's prose, a change of domain, and pasting again during
the wait. Also 1,430 pastes with stray characters. None panicked, and each of the 254 that had a
plan gave a backup that read back the same. A wrong file of 5,000 lines took 2 seconds. The slowest
plan, for 296 aliases of an unticked `@`, took 4 to 5 seconds a keystroke, where README.md says a
third of one. No proved rule broke.

**Found.** Eight more bugs, worst first, each seen in the page. None blocks export or gives an
unread row. The move and `→` are as above. Rows that are said to be *in the zone* come below these:

    $ORIGIN luna.example.
    $TTL 3600
    @ A 203.0.113.10

### 7. A quote mark in a zone file's comment swallows the lines below it

A comment ends with its line, so each of these should be read as it is with `12in` for `12"`. In the
zone:

    @ MX 10 mx.post.example.
    promo A 203.0.113.10 ; 12" pizza offer

    $ORIGIN events.luna.example.
    @ MX 5 mx.tickets.example.

The second MX record belongs to `events`. The notice is green, and New records and the backup have
it at `@`, ahead of the provider's. With a change of name servers, step 2 adds `@ MX 5`, so the
restaurant's mail goes to the ticket seller. **As read** counts the `$ORIGIN` as part of promo's row.

    $ORIGIN luna.example.
    $TTL 300
    @ A 203.0.113.10 ; 12" pizza site
    $TTL 86400
    @ MX 0 @

The wait should be 1 day. It's 5 minutes, so senders can deliver to the new server for the rest of
that day. A mistyped row below such a comment, as in `shop MX10 luna.example.`, should be unread and
block export. It vanishes, under a green notice.

### 8. A row with an empty name gets another name, even under a header

Bug 2 needs a paste with no header, and these don't. README.md says that a panel's empty name is the
domain's own, so the last row of the first two should be at `@`, or be unread. The first is a table
that was copied a cell to a line, with `/` for each line break:

    Name/Type/Value/Actions/@/A/203.0.113.10/Edit//MX/10 mx.post.example/Edit

The MX record is put at edit.luna.example. With TTLs in place of Actions, it's at 3600.luna.example.
The notice says that no MX record was pasted, and the plan adds `@ MX 0 mail`, which would take the
domain's mail from its provider to the old server.

    Name    Type   Value
    @       MX     10 mx.post.example
    www     A      203.0.113.10
            TXT    "v=spf1 include:post.example -all"

README.md says that a row under a header is a panel's. The notice is green, and New records has the
SPF text at `www` and none at `@`.

A zone file's indented row should have the name of the row above. In the zone:

    @ MX 10 mx.post.example.
      3600 IN TXT MS=ms12345678

The notice is green, and the text is at 3600.luna.example.

### 9. A record of the old type SPF becomes text, which can leave two SPF records or none

Mail servers only read the TXT kind, so a leftover SPF record does nothing. It should keep its type,
or be unread. In the zone:

    @ MX 10 mx.post.example.
    @ TXT "v=spf1 include:post.example -all"
    @ SPF "v=spf1 mx -all"

New records has both as TXT, and with a change of name servers, step 2 adds both. Two SPF texts at
one name are an error for every message that the restaurant sends. There's no advice.

Take out the last row, and give the new panel the same records, but with SPF in place of TXT. Step 2
should add the text. The notice is green, and step 2 says "The panels match, so there's nothing to
edit", so the domain has no SPF text after step 3.

### 10. A key in pieces keeps its inner quotes, if a panel dropped the outer ones

SPEC.md says that split text is rejoined, and README.md that pieces on one line always are. Under
the header `Type→Name→Value`, with a whole key whose middle is left out here:

    TXT→k1._domainkey→k=rsa; p=MIGfMA0G…CCCC" "CCCC…IDAQAB
    TXT→k1._domainkey→v=DKIM1; k=rsa; p=MIGfMA0G…CCCC""CCCC…IDAQAB

Each should give the key in one piece, as `v=DKIM1; …" "…` does, or be unread. `v=DKIM1` is optional
in a key. The notice is green, there's no advice, and the zone file has `\" \"` or `\"\"` inside the
key, so mail that's signed with it would fail.

### 11. An alias that leads to mail's text is moved as a website, and loses that text

SPEC.md says that the page notices when mail depends on a name that's about to move. In the zone:

    @ MX 10 mail
    @ TXT "v=spf1 include:spf.luna.example -all"
    spf CNAME mail
    mail A 203.0.113.10
    mail TXT "v=spf1 ip4:192.0.2.1 -all"

The alias should stay, or the page should warn. The notice says "Mail doesn't depend on anything
that's moving", and step 5 replaces the alias with `spf A 198.51.100.7`. The `include` then finds no
text, which is an SPF error for the domain's mail. Likewise `k1._domainkey CNAME mail`, with a key at
`mail`, becomes `k1._domainkey A 198.51.100.7` under a green notice.

### 12. When mail moves, SPF that only covers the old host can get no advice

README.md says "The page says when SPF needs a look". Choose "Moves there too", with this in the
zone:

    @ MX 0 @
    @ TXT "v=spf1 ip4:203.0.113.0/24 -all"

The text has the old server and forbids the new one, which now sends all of the mail. There should be
advice, as there is for `ip4:203.0.113.10`. There's none, nor any for
`v=spf1 include:spf.oldhost.example -all`.

### 13. A panel's CAA value is cut at its semicolon

README.md says that a CAA value is passed on, and that no step alters one.

    A→@→203.0.113.10→3600
    MX→@→10 mx.post.example→3600
    CAA→@→0 issue ca.example; accounturi=https://ca.example/1→3600

The value should be whole, or the row unread. New records has `0 issue ca.example` with no TTL, which
lets any account there get a certificate. Under a header the value is whole, but the zone file has it
without quotes, so the rest is a comment. `0 issuewild ;` is then left with no value at all.

### 14. With no header, a panel's words become records, and a name can become a TTL

The button "Add TXT record", copied above the rows of a table, should be skipped or unread. It
becomes the text `record` at add.luna.example, and step 2 adds that to a new panel.

    →A→@→203.0.113.10
    →MX→@→10 mx.post.example
    →A→2024→192.0.2.9

Here each row starts with a checkbox's empty cell. The last is 2024.luna.example, and should be kept
or unread. It's taken for a second address of `@`, so New records lacks it. The notice is green.

### More for the owner to decide

README.md names some of these gaps, and the rest may be deliberate. Each was tried, and could hurt a
user.

- **Pasting the panel again during the wait ends the wait.** With `@ A` and `@ MX 0 @`, both at a
  TTL of 86400, do and tick steps 1 to 3. The page says that the wait ends tomorrow. Paste the panel
  as it now is, and the notice is green and there's no wait, though senders remember the old MX
  record for a day.
- **Another domain's rows are merged in.** In a CSV export with a Domain column,
  `sole.example,@,MX,5 mx.other.example` becomes luna.example's first MX record, under a green notice.
- **"Add a file" adds to the example.** On a first visit, change the domain and add a zone file. New
  records has the example's MX record, SPF text and key too, under a green notice.
- **"Leave it out" carries over to another domain,** unlike the marks and the choices. A row that
  many clients share, such as a key cut short at `p=MIIBIjANBgkq…`, doesn't block the next client's
  export. The notice counts it, and is green.
- **Mail behind an outside filter moves with no step for mailboxes.** With
  `@ MX 10 filter.spam.example.`, `mail A` at the old server and "Moves there too", the notice says
  that mail "stays where it is". The plan switches `mail`, and never says to make the mailboxes.
- **Some of mail's names follow the website.** `smtp-out` and `imaps` are ticked as websites, and
  `_caldavs._tcp SRV 0 0 2080 @` takes the calendars along, under a green notice.
- **An alias that gets a record of its own loses the text that it shared.** `mail CNAME @` gets
  copies of the MX records, but mail from someone@mail has no SPF text from then on.
- **With no header and no priority, an MX record's TTL becomes its priority.**
  `MX→@→mx.post.example→3600` and a backup host's row both get 3600, so they'd share the mail.
