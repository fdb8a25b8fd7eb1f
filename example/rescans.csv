stamp,image,width,height
ABC0005,NEW\0005.tif,1700,2200
