stamp,image,width,height
ABC0001.001,NEW\0001-1.tif,2550,3300
