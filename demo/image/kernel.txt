Line 1 of the kernel section.
Line 2 of the kernel section.
Line 3 of the kernel section.
Line 4 of the kernel section.
Line 5 of the kernel section.
Line 6 of the kernel section.
Line 7 of the kernel section.
Line 8 of the kernel section.
Line 9 of the kernel section.
Line 10 of the kernel section.
Line 11 of the kernel section.
Line 12 of the kernel section.
Line 13 of the kernel section.
Line 14 of the kernel section.
Line 15 of the kernel section.
Line 16 of the kernel section.
Line 17 of the kernel section.
Line 18 of the kernel section.
Line 19 of the kernel section.
Line 20 of the kernel section.
Line 21 of the kernel section.
Line 22 of the kernel section.
