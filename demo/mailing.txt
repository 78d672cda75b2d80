# Heights are in tenths of a millimeter.
# id +tags | heading: entries = total | heading: entries ...
A-1001 +loan | 90: 45 45 45 = 60 | 90: 45 45 45 80 45 45 45 45 45 = 60
A-1002 +overdraft | 90: 45 45 45 = 60 | 90: 45 45 45 80 45 45 45 45 45 45 80 45 45 45 45 45 = 60 | 70: 420 380
A-1003 +loan | 90: 45 45 45 = 60 | 90: 45 45 45 80 45 45 45 45 45 45 80 45 45 45 45 45 45 80 45 45 45 45 45 45 80 45 45 45 45 45 45 80 45 45 45 45 45 45 80 45 45 45 45 45 45 80 45 45 45 45 45 45 80 45 45 45 45 45 45 80 = 60
A-1004 +overdraft +loan | 90: 45 45 45 = 60 | 90: 45 45 45 80 45 45 45 45 45 45 80 45 45 45 45 45 45 80 45 45 45 45 45 45 80 45 45 45 45 45 45 80 45 45 45 45 45 45 80 45 45 45 45 45 45 80 45 45 45 45 45 45 80 45 45 45 45 45 45 80 45 45 = 60 | 70: 420 380
A-1005 | 90: 45 45 45 = 60 | 90: 45 45 45 80 45 45 45 45 45 45 80 45 45 45 45 45 45 80 45 45 45 45 45 45 80 45 45 45 45 45 45 80 45 45 45 45 45 45 80 45 45 45 45 45 45 80 45 45 45 45 45 45 80 45 45 45 45 45 45 80 45 45 45 45 45 45 80 45 45 45 45 45 45 80 45 45 45 45 45 45 80 45 45 45 45 = 60 | 90: 45 45 45 80 45 45 45 45 45 45 80 45 45 45 45 45 45 80 45 45 45 45 45 45 80 45 45 45 45 45 45 80 45 45 45 45 45 45 80 45 45 45 45 45 45 = 60
