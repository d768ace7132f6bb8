Line 1 of the files section.
Line 2 of the files section.
Line 3 of the files section.
Line 4 of the files section.
Line 5 of the files section.
Line 6 of the files section.
Line 7 of the files section.
Line 8 of the files section.
Line 9 of the files section.
Line 10 of the files section.
Line 11 of the files section.
Line 12 of the files section.
Line 13 of the files section.
Line 14 of the files section.
Line 15 of the files section.
Line 16 of the files section.
Line 17 of the files section.
Line 18 of the files section.
Line 19 of the files section.
Line 20 of the files section.
Line 21 of the files section.
Line 22 of the files section.
Line 23 of the files section.
Line 24 of the files section.
Line 25 of the files section.
Line 26 of the files section.
Line 27 of the files section.
Line 28 of the files section.
Line 29 of the files section.
Line 30 of the files section.
