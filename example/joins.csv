layer,joins
road,road
road,path
rail,rail
