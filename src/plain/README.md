# The plain version

This folder is a second, slow version of the whole program, from reading a plan to printing its
report. It keeps a list of calls for each train, and compares a timing with every one of them.

Only tests use it, to check that the program gives the same answers and refusals. So a new rule has
to be written in both. Keep them apart even where they look alike, or one slip would change both.

It does share the program's types, src/clock.stet, src/fields.stet and a few helpers in
src/timing.stet, so those have tests of their own.
