field,marking,means
Access,Attorneys Only,confidential
Access,Confidential,confidential
Access,Privileged,other
Access,Cleared,cleared
Relevance,Responsive,other
Relevance,Not Responsive,other
