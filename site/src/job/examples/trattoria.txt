Type	Name	Value	TTL
A	@	203.0.113.10	4 Hours
CNAME	www	@	4 Hours
MX	@	0 trattorialuna.example	4 Hours
CNAME	mail	trattorialuna.example	4 Hours
A	webmail	203.0.113.10	4 Hours
A	menu	203.0.113.10	1 Hour
CNAME	book	tables.seatme.example	1 Hour
TXT	@	v=spf1 +a +mx ~all	4 Hours
TXT	default._domainkey	"v=DKIM1; k=rsa; p=MIIBIjANBgkqhkiG9w0BAQEFAAOCAQ8AMIIBCgKCAQEAwzi05lLkTafyNw2eJg4nE2VQpKOm0H9cDDMvixIkCD/SK5AviRHoGBj4yZ1dXZgxlXUE2Q6UXeLo9U7ngcx19jbYUJkJWqMAFlpnA2+bVA1rjwviESQXnD3Z9zgXzm4RjSZKrWy23SEPr5Ss08+SwZAjfLEfXRCM8lkwJjk4s3ChtXafoPFIP5WpDZ3y8TDWD"
"88EvZP1CuaVFNqMZZzisQzM2uv5kNGYOLDX7As+l4GOy5bE262+FyKW1SNKQrJMa6Tm7STsY2qKwKEnHlhmJ5I4qvhOWAVtjy+o7dCUupeuixVELuLbYRqRv+OUaXM6kkfVj6PFUBgwA3JVXzXxGAIDAQAB;"	4 Hours
TXT	_dmarc	v=DMARC1; p=none	4 Hours
