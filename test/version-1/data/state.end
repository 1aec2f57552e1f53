
2842299896 12090 26 2 4819
