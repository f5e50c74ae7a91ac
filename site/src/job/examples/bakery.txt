Zone editor for crumb.example
$ORIGIN crumb.example.
$TTL 1h
@       IN A      203.0.113.80
        IN MX     1 mx1.postbox.example.
        IN MX     5 mx2.postbox.example.
www     IN CNAME  @
www     IN TXT    "site-verification=8f2c"
order   IN CNAME  shop
shop    IN CNAME  order
