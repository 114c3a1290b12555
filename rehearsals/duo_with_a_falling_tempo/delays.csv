from,to,delay_ms
violin,cello,30
cello,violin,40
