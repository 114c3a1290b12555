from,to,delay_ms
violin,viola,0
violin,cello,0
viola,violin,0
viola,cello,70
cello,violin,0
cello,viola,60
