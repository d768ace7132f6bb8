Line 1 of the boot section.
Line 2 of the boot section.
Line 3 of the boot section.
Line 4 of the boot section.
Line 5 of the boot section.
Line 6 of the boot section.
Line 7 of the boot section.
Line 8 of the boot section.
Line 9 of the boot section.
Line 10 of the boot section.
