x1,y1,x2,y2,layer
0,0,30,0,road
10,10,10,2,path
20,-1,30,-1,rail
25,-10,25,-2,path
