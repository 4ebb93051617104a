Trial binder
Printing list for edition 2
==========================================================================
For: Ann; Bo

PRINT, on one side, with a tab for each document
[ ] 1 x divider "A"
[ ] 1 x Tab 1, One (1 page)

IN ALL
[ ] 1 page
[ ] 1 tab
[ ] 1 divider
[ ] 1 empty binder
[ ] 2 contents lists
[ ] 2 update sheets
Trial binder
Contents of edition 2
==========================================================================

VOLUME 1 (3 sheets)
  A
    Tab 1      One (1 page)
Trial binder
Update sheet for Ann
==========================================================================
This makes up a new set of edition 2.

BINDERS
[ ] Start Volume 1 in an empty binder for 500 sheets

MOVE AND INSERT, in this order
[ ] Insert in Volume 1, at the front:
    + divider "A"
    + Tab 1, One (1 page)

FINISH
[ ] Put the contents list for edition 2 in the front pocket of Volume 1
Trial binder
Update sheet for Bo
==========================================================================
This turns edition 1, of 2027-01-09, into edition 2.
Check your contents list first, and stop if it isn't for edition 1.

PULL these, with their tabs, and discard them
[ ] Volume 1: Tab 2, Two (2 pages)

FINISH
[ ] Put the contents list for edition 2 in the front pocket of Volume 1
[ ] Discard the contents list for edition 1
