from,to,delay_ms
violin,viola,45
violin,cello,42
viola,violin,45
viola,cello,42
cello,violin,16
cello,viola,17
