# Reviews

## 2027-01-09, at 85c1e7f

**Tried.** In Chromium: retiring and taking back, ticks and the wait's dialog, two tabs, Undo, a
reload, full storage, the same file twice, a CSV file with a BOM, and a phone's width. Through a
throwaway caller of the same code: pastes shaped like cPanel's, Cloudflare's and BIND's, 60,000
drawn tables with known answers, 300 records, and 63,750 bytes of text. Also 30,000 drawn moves,
with retired names, judged by a name server written for this review. No proved rule broke, the
planner always passed its check, and nothing panicked or was slow.

**Found.** Six bugs, worst first, each seen in the page. None blocks export or gives an unread row.
The domain is luna.example, the move is from 203.0.113.10 to 198.51.100.7, and mail stays. A `→`
stands for a tab.

### 1. A paste below a table is misread, and loses its text, its names or its TTLs

README.md says that pastes "can follow one another, with or without their headers", and SPEC.md that
text survives and mail reaches the same addresses. Each second paste here should be read as it is
when there's no header above it, or else be unread.

    Name→Type→Value→Actions
    @→A→203.0.113.10→Edit
    @→MX→10 mx.post.example→Edit

    @→TXT→3600→v=spf1 include:post.example -all

The notice is green, and New records has `@ TXT 3600`. The SPF text is gone.

    ID→Name→Type→Value
    1→@→A→203.0.113.10
    2→@→MX→10 mx.post.example

    shop→IN→MX→0 luna.example.
    _dmarc→IN→TXT→"v=DMARC1; p=reject"

Both of the zone file's records are put at in.luna.example. The checklist edits `in MX`, which
doesn't exist, so mail for @shop follows the website. The notice says that mail arrives where it
does today.

    Name→Type→Value→Actions
    @→A→203.0.113.10→Edit

    @→MX→0 luna.example→86400

The wait should be 1 day. It's 4 hours, and the MX record's TTL becomes "default", so senders can
deliver to the new server for 20 hours.

### 2. With no header, a row with an empty name can get its TTL as its name

README.md says that a panel's empty name is the domain's own. So each row should be at `@`, or be
unread.

    ,A,3600,203.0.113.10
    ,MX,3600,10 mx.post.example
    ,TXT,3600,v=spf1 include:post.example -all

The notice is green, and New records has the SPF text at 3600.luna.example and none at `@`. It's the
same with tabs and the TTL before the type, as in `→3600→TXT→v=spf1 include:post.example -all`.

    A→→3600→203.0.113.10
    MX→→3600→mx.post.example→10

The MX record is put at 3600.luna.example. The notice says that no MX record was pasted, and the
plan adds `@ MX 0 mail`, which would take the domain's mail from its provider to the old server.

### 3. A TTL column with a slightly different heading cuts the wait short

    Name→Type→Value→TTL (min.)
    @→A→203.0.113.10→240
    @→MX→0 luna.example→240

README.md says that a unit in the heading's brackets counts, so the wait should be 4 hours, as it is
under `TTL (mins)`. It's 5 minutes, and every TTL is exported as 240 seconds. `TTL (mins.)` does the
same.

With the heading `TTL in seconds` and both TTLs 86400, the wait should be 1 day. The column is
dropped, the wait is 4 hours, and the TTLs become "default". `TTL [seconds]`, `TTL Seconds`, `TTL:`
and `TTL ↑` drop it too. Either way, senders that remember the old MX record reach the new server.

### 4. Text that's a number, or has a bar in it, is exported as other text

README.md says that text without quotes is refused if it can't be told from a TTL. Each of these
should be exact or unread. Both notices are green.

    A→@→3600→203.0.113.10
    MX→@→3600→10 mx.post.example
    TXT→@→3600→12345678

New records has `@ TXT 3600`, and 12345678 is taken for its TTL.

    Name | Type | Value | Actions
    @ | A | 203.0.113.10 | Edit
    @ | MX | 10 mx.post.example | Edit
    @ | TXT | 1|www.luna.example | Edit

New records has `@ TXT 1`.

### 5. A wildcard that answers for `mail` can be retired, if there's a wildcard MX record

    @ A 203.0.113.10
    www CNAME @
    @ MX 10 mx.post.example.
    * A 203.0.113.10
    * MX 10 mx.post.example.

README.md says that a wildcard on the way to `mail` can't be retired. Routes offers it, and step 7
removes `* A`, with a green notice and no advice. Then mail.luna.example has no address, so a mail
app that's set to it stops working. Mail that's sent to it still arrives.

### 6. A name that repeats the domain is listed as if it were the domain

Such records come of typing a full name into a panel that adds the domain. Add
`luna.example A 203.0.113.10` to the ticket's paste, below its `$ORIGIN`, and retire
luna.example.luna.example. The last step should name that record so that it can't be mistaken. It
says "Remove luna.example A 203.0.113.10", which this page's own rule for panels reads as the
website's record.

### For the owner to decide

README.md or a claim names each of these gaps. Each was tried, and could hurt a user.

- **A name that an HTTPS record points at can be retired.** With `@ HTTPS 0 oldmenu.luna.example.`,
  retiring `oldmenu` leaves the website's HTTPS record pointing at nothing, with no advice. Nor is
  there any for retiring `mta-sts` while `_mta-sts` has text, which takes the policy away.
- **Mail apps' names that only a wildcard answers for aren't protected.** With `* A` and
  `mail A` at the old server, `imap` and `smtp` follow the wildcard to the new server, or vanish if
  it's retired. The notice is green, and the advice about phones only names the domain.
- **Some names are taken to have no mailboxes.** `email CNAME @` becomes `email A 203.0.113.10`
  with no MX record, so mail for someone@email goes to the old server and not the provider. Retiring
  `events A`, which has no MX record, ends its mail, though retiring `ftp CNAME @` is refused.
- **Retiring a name after switching it** takes a finished checklist back to "0 of 7", and the last
  step lists the old address, which the panel no longer has. Taking back a mark after the last step
  says "All moved in", while New records has a name that the panel has lost.
- **A mistyped domain is green.** With lunna.example and `@ MX 0 luna.example`, the plan does
  nothing for mail. The only sign is the sentence that asks you to check the mail provider.
- **The wait can be too short.** After `dig` it's 4 hours whatever the true TTL is, and the exports
  keep a leftover TTL such as 120. A zone file's row with no TTL gets 4 hours below one of 86400.
- **A CNAME at `_mta-sts` gets no warning** when the plan changes the MX host.
- **A status such as Suspended** is taken to be live, so that MX record is in New records.
- **Two text values can be joined,** on one line or in a spreadsheet's cell, as in
  `v=spf1 -allMS=ms123`. A spreadsheet's `"say ""hi"""` becomes `say hi`.
- **A host in an HTTPS or SOA value isn't completed.** `@ HTTPS 1 edge` under
  `$ORIGIN shop.luna.example.` points at edge.luna.example in the zone file. A panel's SOA hosts get
  no final dot there, so a name server would add the domain to them.
