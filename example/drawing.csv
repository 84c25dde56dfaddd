x1,y1,x2,y2,layer
0,0,10,0,road
2,-1,3,2,path
10,0,10,6,road
8,-2,8,3,rail
