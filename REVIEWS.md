# Reviews

## 2027-01-09, at 56992f5
I found one small bug, which costs a holder work but still leaves the right binders.

**Tried,** all on the built program:
- 400 cases of random keys, each printed 12 times for four holders who skip editions and switch sets. A clerk of my own followed some 16,000 printed sheets, and checked the binders and their thickness, the number of moves, RETURN, each index and the printing list. Nothing was wrong.
- A case.json that's empty, cut short, cut while open or a link. A folder that's linked, renamed or replaced while open, or has odd file names or another case in it. Two windows, Ctrl-C and a closed terminal. No work was lost.
- Pastes, wide and combining letters, very long words, clicks and arrows behind a dialog, and another time zone.
- 5,000 documents in one volume, in 1,000 volumes, and in 150 editions. A key took at most 0.7 s, and printing 1.4 s.

### Bug: a sheet can have both binders emptied where one would do
**Input.** Ann is a holder, and `A` is pressed after editions 1 and 2.
1. Set the binder size to 100, add Lease (20 pages), and issue edition 1.
2. Set the size to 500, add a second volume with Deposition (300 pages), and issue edition 2. Ann now has a binder for 100 and one for 500.
3. Remove Volume 2's heading, and issue edition 3.

**Right answer.** Ann moves Lease to the front of her big binder, and relabels that as Volume 1. That's one document, and no new binder. SPEC.md and rule 2 ask for the fewest documents moved, and the ticket of 9c18c5d counts changing a binder as "handling every document".

**What it did.** Her sheet has her lift out Deposition, put away the binder for 500, change Volume 1's binder for another of 500, and put Deposition in that. Both documents go to another binder, and the printing list asks for an empty one. With 20 documents of 3 pages in step 1 and 20 of 15 pages in step 2, she handles 40 where 20 would do.

### For the owner to decide
Each of these follows README.md and NOTES.md, but could hurt. I saw each one, and the worst is first.
1. **Should the outside index name a withdrawn document that no outsider ever had?** Issue `| Exhibits: Lease, Work product: Cross outline, Why Smith is lying` to the team alone. Pull the last document for edition 2. Then mark the whole Work product section, add Judge, and print. Judge's index has `Tab 3  Why Smith is lying - withdrawn in edition 2`. `w` can't reach a pulled document, and no screen shows the index before it's written. Any case that pulled work product before it had marks is exposed. Restoring the document, marking it and pulling it again removes the line.
2. **Should `A` say that it also records returns?** Expert holds the team's set of edition 1, with a marked Memo, and is switched to outside: "1 to return". `A` asks only "Does every holder now have edition 1?", which is true. After `y`, Expert is "up to date" and no sheet ever asks for Memo, though none was printed.
3. **Should a new holder start as outside if only a pulled document is marked?** Issue a marked Strategy memo, pull it, and add Judge. Judge starts on the team, whose set is now the same but for its index. That says `Strategy memo - withdrawn in edition 2`, with no mark to warn anyone.
4. **Should a copy that was issued as team only always be returned?** Expert has a marked Memo. Clear its mark, revise it (say, to redact it), and switch Expert to outside. The sheet says to discard the unredacted copy. Likewise, someone who leaves the team after a marked document was pulled is told to discard the contents list whose index names it.
5. **Should an outsider get a new contents list when their index names something that's now marked?** Judge's index says that Memo was withdrawn in edition 2. Restore it, mark it and issue edition 3. Judge is "up to date", and keeps a list that names it and calls it withdrawn.
