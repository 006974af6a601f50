# A panel with a notch in one corner, and a window.
0,0 8,0 8,4 6,4 6,6 0,6
2,2 6,2 6,3 4,3 4,4 2,4
