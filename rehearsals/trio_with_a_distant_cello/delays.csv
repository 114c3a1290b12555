from,to,delay_ms
violin,viola,5
violin,cello,60
viola,violin,5
viola,cello,60
cello,violin,60
cello,viola,60
