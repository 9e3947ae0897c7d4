
1130880964 17400 13 2 5220
