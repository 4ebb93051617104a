# Notes

## Rules that must always hold
1. If I follow my sheet, my binders are exactly my set of the current edition, and none is overfilled on the way, whichever edition and set I had and whichever sheets I followed before.
2. No other way of getting there would have me move fewer documents, counting those in a changed binder.
3. The printing list has exactly what the sheets tell their holders to insert.
4. A tab number that was issued stays with its document for ever, even after that document is moved, revised or pulled.
5. Two different printings of a document never share a version, so nobody is left with stale paper.
6. Every document is whole and in one volume, and no volume that's issued is thicker than its binder.
7. Rearranging never loses a document, or doubles one. The rows that I didn't pick keep their order, and keep their section unless I moved its divider. Carrying a volume changes no document's section. Having no section counts as a section.
8. Pulling a document that was issued loses nothing that I did to it.
9. A document loses its mark only when I clear it or undo the marking.
10. An outside holder is never given a team-only document, and is never "up to date" while they have, or may have, one.
11. Nothing printed for an outside holder names a team-only document, or a section that their set leaves out, except to take back what they already have. Their index gives no title that isn't in their binders.
12. Every tab in my binders has just one line in my index, and is in the volume and the section that it says. A tab that's in the edition is never called withdrawn.
13. Nothing goes to the printer that the program could forget: an edition is saved before its sheets are written, and never changes afterwards.
14. The program never writes over a printed file, or over a change to the case that it hasn't read.

## Other rules

### Tab numbers
- Tab numbers look like 12, 12.1 and 12.0.99. A newcomer gets the shortest unused number between its neighbors', and the lowest of those. One after the last numbered document gets the next whole number. One between documents that are out of sequence is numbered after the one in front of it.
- Where that would give newcomers numbers of three or more parts with 0 next to last, such as 12.0.1, they instead take the highest unused endings, up to 99, that keep them in order between their neighbors. If too few are free for all the newcomers that stand together, none of them does.
- A newcomer's number is yellow, and may change, until its edition is issued.

### The outline
- No two sections, and no two holders, have the same name, whatever its capitals or invisible marks.
- Renaming a section replaces its divider, and renaming a document changes only the contents list. Whether a revision is still the same document is the user's judgment.
- A section can run on into the next volume, with no second divider. The documents of a divider or a volume's heading that's removed, or of a divider that's dropped elsewhere without them, join the section or the volume in front.
- Rows that include a divider land only at the end of a section. A volume that has a divider therefore steps past a whole section that runs over several volumes.
- When a volume can't be carried, the screen names the section that the first affected document would leave, or the one it would join if it has none.
- Undo covers the outline, its marks and the binder size, back to the last edition that was issued or the start of the run. A key that's refused isn't a step to undo, and a `w` that's refused doesn't put picked rows back.
- A pulled document is restored as it left the outline, with its own mark wherever it goes. If case.json has no record of that, it's restored as it was last issued. A document that was never issued can only be brought back by undo.

### Thickness and binders
- Thickness is counted in sheets: one for each page, each tab and each divider. The contents list goes in a pocket, and doesn't count. A page count or a binder's size is from 1 to 99,999.
- An outline may be too thick while it's being worked on. A document that's thicker than a binder needs bigger binders.
- When a volume is split, the empty volumes right behind it are used in order, and any that aren't needed stay. What's still left goes to the front of the next volume if it all fits there, and otherwise starts a new one.
- An edition has one binder size, 500 sheets at first, and every binder that's started or changed is that size.
- The step that changes a binder comes after any relabeling, and gives the volume's new number and its thickness. The printing list counts an empty binder for each one that's started or changed.

### Sheets
- A sheet may relabel whole binders, or move a divider in place of a document, if that moves fewer documents. Each document that ends up in a changed binder counts as moved, once, unless it's newly printed. So a sheet may move a small binder's documents into a big one that the holder already has.
- Of the ways that move the fewest documents, a sheet takes one that lifts out the fewest. So a volume that has merely outgrown its binder is changed in one step, even if a bigger binder is being put away.
- The outline's "move" hints are the moves on the sheet of a team holder who has the latest edition. Neither they nor "to move" count a document that only goes along when its binder is changed.

### Marks and outside holders
- A new document starts as team only if its section has other documents and all are marked. The documents in front of the first divider count as a section. A new holder starts as outside if the outline has a marked document.
- Marking is a change to issue, and makes no new version, so a team holder's sheet then only changes their contents list. Switching a holder needs no new edition, and their next sheet leads from the set that they have.
- An edition's outside set goes by that edition's marks. It also leaves out a section or a volume that was empty to begin with, and numbers its own volumes from 1.
- An outside holder returns any copy of a document that's marked now, under the title and page count that they know, and the screen counts it as "to return" until their update is recorded. A pulled document has the mark that it would be restored with. Dividers are discarded, and so is the old contents list if there's nothing to return.
- An outside holder needs no sheet if they have no CHECK, and their outside set has the outline's volumes, contents and titles, whatever the binder size. If that's so of the latest edition, `A` leaves them at the edition that's on their contents list. Someone who has the other set always gets a sheet, if only to change the contents list.
- CHECK names the earliest edition in doubt, and the first such tab in that edition's binders, which needn't be the lowest number. Every edition counts for a holder who has nothing yet. Their sheet doesn't name the document, and may only have them check and change the contents list.
- `A`'s question first says how many holders have, or may have, something to return.

### The index
- A line has the title, the volume and any section in that list's own set, with no version, page count or mark. An index with no lines is left out.
- A tab is withdrawn if an earlier edition had its document and this one doesn't. Its line has the number of the edition after the last one that had it.

### Printing
- Printing again with no changes makes that edition's sheets for the holders who still need it. If one of the edition's files has exactly that text, the screen names the first such file and nothing is written. A file that the user may not read doesn't count. The outside files are compared and numbered separately, as edition-N-outside-2.txt and so on. An edition that was printed before there were indexes therefore gets one, under the next free name.
- Printed lines are at most 74 columns wide, and a word that's wider than a line is broken.
- Editions are dated in local time, or in UTC if the time zone can't be found.

### The case's folder
- On one computer, a case can be open in only one window.
- Any of an unknown edition's files, the team's or an outside one, keeps a case from opening. Moving them away lets it open, and frees their tab numbers.
- A window looks for a change from elsewhere when it saves, prints or quits. An edition that couldn't be saved counts as changed elsewhere if a file with its number arrives meanwhile. A case.json that has merely gone missing is written again.
- After a change from elsewhere, a window saves to case-kept.json, or to the first free name of case-kept-2.json and so on, and names that file again when it quits. One that has never saved or changed anything leaves no file.
- If a save fails, the screen says so and it's tried again. If it still fails at the end, the case is printed to the terminal and the exit code is 1.
- In a case.json that was edited to have the largest numbers that can be read, documents can still be added. A newcomer after such a tab gets another part. A document that was issued with such a version can't be revised, and the screen says to add it as a new one.
