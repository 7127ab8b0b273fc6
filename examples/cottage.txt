# A cottage with a flower and the sun. Millimetres, with y running down the page.

# The ground, the walls and the roof
line 0,70 100,70
line 12,70 12,40
line 56,70 56,40
polygon 6,40 34,16 62,40
line 45,25.4 45,16 51,16 51,30.6

# The door and the window
line 18,70 18,54
curve 18,54 18,46 29,46 29,54
line 29,70 29,54
polygon 36,48 50,48 50,60 36,60
line 43,48 43,60
line 36,54 50,54
line 34,60 56,60

# The flower
curve 80,70 78,62 83,56 81,48
curve 79.8,69 74,67 71,63 70,58 76,59 79,63 79.8,69
curve 80,70 86,68 90,65 92,60 86,60 82,64 80,70
circle 81,45.5 2.5
circle 81,40 3
circle 86.2,43.8 3
circle 84.2,49.9 3
circle 77.8,49.9 3
circle 75.8,43.8 3

# The sun
circle 84,14 6
line 90,14 96,14
line 78,14 72,14
line 84,8 84,2
line 84,20 84,26
line 88.3,9.7 92,6
line 79.7,9.7 76,6
line 88.3,18.3 92,22
line 79.7,18.3 76,22
