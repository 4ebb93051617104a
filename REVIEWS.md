# Reviews

## 2027-01-09, at 56992f5
I found one small bug, which costs a holder work but still leaves the right binders.

**Tried,** all on the built program:
- 400 cases of random keys, each printed 12 times for four holders who skip editions and switch sets. A clerk of my own followed some 16,000 printed sheets, and checked the binders and their thickness, the number of moves, RETURN, each index and the printing list. Nothing was wrong.
- A case.json that's empty, cut short, cut while open or a link. A folder that's linked, renamed or replaced while open, or has odd file names or another case in it. Two windows, Ctrl-C and a closed terminal. No work was lost.
- Pastes, wide and combining letters, very long words, clicks and arrows behind a dialog, and another time zone.
- 5,000 documents in one volume, in 1,000 volumes, and in 150 editions. A key took at most 0.7 s, and printing 1.4 s.

### Bug: a sheet can have both binders emptied where one would do
**Input.** Ann is a holder, and `A` is pressed after editions 1 and 2.
1. Set the binder size to 100, add Lease (20 pages), and issue edition 1.
2. Set the size to 500, add a second volume with Deposition (300 pages), and issue edition 2. Ann now has a binder for 100 and one for 500.
3. Remove Volume 2's heading, and issue edition 3.

**Right answer.** Ann moves Lease to the front of her big binder, and relabels that as Volume 1. That's one document, and no new binder. SPEC.md and rule 2 ask for the fewest documents moved, and the ticket of 9c18c5d counts changing a binder as "handling every document".

**What it did.** Her sheet has her lift out Deposition, put away the binder for 500, change Volume 1's binder for another of 500, and put Deposition in that. Both documents go to another binder, and the printing list asks for an empty one. With 20 documents of 3 pages in step 1 and 20 of 15 pages in step 2, she handles 40 where 20 would do.

### For the owner to decide
Each of these follows README.md and NOTES.md, but could hurt. I saw each one, and the worst is first.
1. **Should the outside index name a withdrawn document that no outsider ever had?** Issue `| Exhibits: Lease, Work product: Cross outline, Why Smith is lying` to the team alone. Pull the last document for edition 2. Then mark the whole Work product section, add Judge, and print. Judge's index has `Tab 3  Why Smith is lying - withdrawn in edition 2`. `w` can't reach a pulled document, and no screen shows the index before it's written. Any case that pulled work product before it had marks is exposed. Restoring the document, marking it and pulling it again removes the line.
2. **Should `A` say that it also records returns?** Expert holds the team's set of edition 1, with a marked Memo, and is switched to outside: "1 to return". `A` asks only "Does every holder now have edition 1?", which is true. After `y`, Expert is "up to date" and no sheet ever asks for Memo, though none was printed.
3. **Should a new holder start as outside if only a pulled document is marked?** Issue a marked Strategy memo, pull it, and add Judge. Judge starts on the team, whose set is now the same but for its index. That says `Strategy memo - withdrawn in edition 2`, with no mark to warn anyone.
4. **Should a copy that was issued as team only always be returned?** Expert has a marked Memo. Clear its mark, revise it (say, to redact it), and switch Expert to outside. The sheet says to discard the unredacted copy. Likewise, someone who leaves the team after a marked document was pulled is told to discard the contents list whose index names it.
5. **Should an outsider get a new contents list when their index names something that's now marked?** Judge's index says that Memo was withdrawn in edition 2. Restore it, mark it and issue edition 3. Judge is "up to date", and keeps a list that names it and calls it withdrawn.

## 2027-01-09, a second look, at 35f460f
I looked at editing, numbering and the terminal, since the review above concentrated on the sheets and the folder. I found one small bug, which wastes a binder and loses nothing.

**Tried,** all on the built program:
- 3,563 newcomers' tab numbers in 60 cases, against a model of the rules in NOTES.md. In 100 more cases, undoing and redoing everything gave back the same outline, marks and pulled documents.
- 100,000 random keys, clicks, turns of the wheel and resizes, down to a screen of no size. Nothing panicked, and every case opened again.
- 120 kills during printing, SIGTERM, SIGHUP, SIGINT and SIGQUIT, Ctrl-Z and then a closed terminal, and files too large to write. No printed edition was forgotten, and `p` finished the job. case.json keeps its permissions, and case-kept.json opens as README.md says.
- Cases from four earlier versions of the program, which all open and print. Those versions refuse a case with marks, and so can't drop them.
- Odd folder names and locales, and every space, control and format character beyond ASCII in a title.
- 400 moves in a row among 5,000 documents, which took 5 s and 290 MB.

### Bug: `f` passes over an empty next volume, and each holder gets a binder with nothing in it
**Input.** Ann holds edition 1, which is Lease (300 pages) in a binder for 500. Add Deposition (300 pages), so that Volume 1 is too thick. Press `v` to add a volume for the overflow, then `f`, and print.

**Right answer.** `| Lease | Deposition`, and one empty binder on the printing list. NOTES.md says that what's left over "goes to the front of the next volume if it all fits there, and otherwise starts a new one". It fits in Volume 2.

**What it did.** It made `| Lease | Deposition |`, whose Volume 3 has 0 sheets. The printing list has 2 empty binders, and Ann's sheet says to start Volume 3 and puts nothing in it. If she already holds the empty Volume 2, she still has to start a third. A line in src/outline.tests expects this, so either that test or NOTES.md is wrong.

### For the owner to decide
Each of these follows the written rules, but could hurt. I saw each one, and the worst is first.
1. **Should an outsider be "up to date" when a printed sheet gave them something that's now marked?** Judge holds edition 1. Add "Cross outline", forget to mark it, and print edition 2, whose sheet has him insert it. Notice the slip before his update is recorded, mark it, and print edition 3. Judge is "up to date" and gets no sheet, so nothing asks for it back, and `A` leaves him at edition 1. A team holder in that position is caught by "Check your contents list first", but he gets no page to check. The RETURN depends on the user first recording edition 2 for him.
2. **Should `w` on an empty section say that it did nothing?** Add the section "Work product", press `w` on it, and then add "Cross outline". There's no message, the document starts unmarked, and Judge's sheet inserts it. The same happens if a section's only marked document is removed before its replacement is added. Likewise, `w` with several rows picked up marks only the cursor's row, and drops the picks. The only sign each time is that "team only" is missing from the row.
3. **Should tab numbers still grow a part with each edition where two sections meet?** Keep Exhibits oldest first and, right after it, Letters newest first, and add one to each in every edition. The pairs are 1.1 and 1.2, then 1.1.1 and 1.1.2, and by edition 8 there's a Tab 1.1.1.1.1.1.1.1. That's as long as the number that the ticket of 9c18c5d says "fits on no tab", but its rule covers only numbers with 0 next to last.
