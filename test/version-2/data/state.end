
59981365 19029 28 2 10584
