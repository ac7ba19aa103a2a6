
3987775942 7919 19 2 3591
