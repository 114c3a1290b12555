beat,mark,name
1,passage,Opening
49,passage,Allegro
