Host,Record type,TTL,Priority,Points to
@,A,3600,,192.0.2.44
@,AAAA,3600,,2001:db8::44
www,CNAME,3600,,shared7.oldhost.example
*,A,3600,,192.0.2.44
@,MX,3600,10,inbox
@,MX,3600,20,backup.postbox.example

# These came from the mail panel.
TXT  @  v=spf1 mx ip4:192.0.2.44 -all  1 Hour
SRV  _imaps._tcp  0 1 993 noodlebar.example  1 Hour
TXT  k1._domainkey  v=DKIM1; k=rsa; p=MIIBIjANBgkqhkiG9w0BAQEFAAOCAQ8AMIIBCgKCAQEAwyn7OIwi5Ey2N/ASEMNwepC0BUIPsWl3nt+1uTQkBRV/VLEurmLRHoh+sHZtGHf4xu/ya1AQrzF30WHnlYenZuww5AN0WKmQXK2HvUx34pg/J3Rcy5oxBS
6UTPGyIOqix/sbfT4/c/QUr24Nk1Ug3UwhR3OGBvK/fscCCeDNBe5XIO28ujrM5nIISrZJ/Lzkmzi97PrOSr0SEI85HrwHDoPoGApr1PQ6Kv/808Eu+JBXVXXoJuLL6u6Cryx9aWz0a5d8CQr04Ub20DEQq4bv3hOe6rrDeg3ejvLTsZJeEwLKV1Af4Mqaf9HMwVFQQkISV4/g/rF7SqVZzZ8omBQmfwIDAQAB
