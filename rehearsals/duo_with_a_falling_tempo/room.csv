from,to,delay_ms
violin,cello,0
cello,violin,0
