from,to,delay_ms
violin,cello,40
cello,violin,34
