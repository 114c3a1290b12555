beat,mark,name
1,passage,Allegro
201,passage,Andante cantabile
