Trial binder
Printing list for edition 2
==========================================================================
For: Ann

PRINT, on one side, with a tab for each document
[ ] 1 x Tab 1, Complaint, version 2 (10 pages)
[ ] 1 x Tab 5, Survey (10 pages)

IN ALL
[ ] 20 pages
[ ] 2 tabs
[ ] 1 contents list
[ ] 1 update sheet
Trial binder
Contents of edition 2
==========================================================================

VOLUME 1 (23 sheets)
  Pleadings
    Tab 3      Lease (10 pages)
    Tab 1      Complaint, version 2 (10 pages)

VOLUME 2 (23 sheets)
  Exhibits
    Tab 4      Photos (10 pages)
    Tab 5      Survey (10 pages)
Trial binder
Update sheet for Ann
==========================================================================
This turns edition 1, of 2027-01-09, into edition 2.
Check your contents list first, and stop if it isn't for edition 1.

PULL these, with their tabs, and discard them
[ ] Volume 1: Tab 1, Complaint (10 pages)
[ ] Volume 1: Tab 2, Answer (10 pages)

LIFT OUT these, with their tabs, and set each aside in its order
[ ] Volume 2: Tab 3, Lease (10 pages)

MOVE AND INSERT, in this order
[ ] Move Tab 3 to Volume 1, right after divider "Pleadings"
[ ] Insert in Volume 1, right after Tab 3:
    + Tab 1, Complaint, version 2 (10 pages)
[ ] Insert in Volume 2, right after Tab 4:
    + Tab 5, Survey (10 pages)

FINISH
[ ] Put the contents list for edition 2 in the front pocket of Volume 1
[ ] Discard the contents list for edition 1
