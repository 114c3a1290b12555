beat,mark,name
7,pause,
14,pause,
21,pause,
28,pause,
35,pause,
42,pause,
49,pause,
56,pause,
63,pause,
