stamp,field,marking
ABC0001,Access,Cleared
ABC0001.001,Access,Cleared
ABC0002,Access,Cleared
ABC0001,Relevance,Not Responsive
ABC0002,Relevance,Responsive
ABC0003,Access,Cleared
ABC0004,Access,Confidential
ABC0005,Access,Cleared
