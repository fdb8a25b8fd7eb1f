stamp,x,y,width,height,label
ABC0005,300,400,900,60,Account number
