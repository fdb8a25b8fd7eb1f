first,last
ABC0001,ABC0004
ABC0009,ABC0010
