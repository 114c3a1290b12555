from,to,delay_ms
violin1,cello,15
cello,violin1,15
