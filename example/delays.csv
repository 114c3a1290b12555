from,to,delay_ms
violin1,violin2,22
violin1,viola,35
violin1,cello,41
violin2,violin1,24
violin2,viola,28
violin2,cello,33
viola,violin1,38
viola,violin2,27
viola,cello,19
cello,violin1,46
cello,violin2,35
cello,viola,21
