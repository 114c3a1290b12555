from,to,delay_ms
violin,viola,30
violin,cello,30
viola,violin,30
viola,cello,30
cello,violin,30
cello,viola,30
