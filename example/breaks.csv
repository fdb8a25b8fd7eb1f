stamp
ABC0001
ABC0003
ABC0005
ABC0009
ABC0010
