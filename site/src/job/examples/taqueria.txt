$ORIGIN taqueriasol.example.
$TTL 3600
@      NS     ns1.oldhost.example.
@      NS     ns2.oldhost.example.
@      A      203.0.113.25
www    CNAME  @
@      MX     10 mx.postbox.example.
@      TXT    "v=spf1 include:postbox.example -all"
_dmarc TXT    "v=DMARC1; p=quarantine"
