from,to,delay_ms
violin,cello,20
cello,violin,30
