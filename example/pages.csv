stamp,image,width,height
ABC0001,IMG\0001.tif,2550,3300
ABC0002,IMG\0002.tif,2550,3300
ABC0003,IMG\0003.tif,2550,3300
ABC0004,IMG\0004.tif,2550,3300
ABC0005,IMG\0005.tif,2550,3300
ABC0009,IMG\0009.tif,2550,3300
ABC0010,IMG\0010.tif,2550,3300
ABC0011,IMG\0011.tif,2550,3300
