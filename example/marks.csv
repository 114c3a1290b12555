beat,mark,name
1,passage,Theme
96,pause,
97,passage,Chorale
