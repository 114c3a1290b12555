from,to,delay_ms
violin1,violin2,22
violin1,viola,33
violin1,cello,32
violin2,violin1,19
violin2,viola,26
violin2,cello,44
viola,violin1,34
viola,violin2,30
viola,cello,35
cello,violin1,33
cello,violin2,17
cello,viola,34
