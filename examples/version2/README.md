# An archive of version 2
Version 2 is version 1 with a grain for each justified line: the least that its typesetter adds to a gap. It's only written for a book in which some grain is more than one unit.

As with ../version1, **never write grains.packed again.** It has lines with a grain of 10, shared in two ways, and lines with a grain of 1.
