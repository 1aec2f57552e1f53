
3446969587 16140 13 3 15635
