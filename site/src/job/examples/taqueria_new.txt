Type	Name	Value	TTL
NS	@	ns1.newhost.example	86400
NS	@	ns2.newhost.example	86400
A	@	198.51.100.7	14400
CNAME	www	taqueriasol.example	14400
MX	@	0 taqueriasol.example	14400
TXT	@	v=spf1 +a +mx ~all	14400
TXT	@	newhost-verify=7c1e90	14400
