
2085167814 26502 46 2 5992
