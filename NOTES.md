# Notes

## Open questions
- Which is an edition's "first such tab", for a holder who has CHECK? I took the first in that edition's binders, which needn't be the lowest number.

## Rules that must always hold
1. If I follow my sheet, my binders are exactly my set of the current edition, whichever edition and set I had.
2. No other way of getting there would have me move fewer documents, counting those in a changed binder.
3. A tab number that was issued means the same document for ever, even after that document is pulled.
4. Every document is whole and in one volume, and no volume that's issued is thicker than its binder.
5. Rearranging never loses a document, or doubles one. The rows that I didn't pick keep their order, and keep their section unless I moved its divider.
6. The printing list has exactly what the sheets tell their holders to insert.
7. Nothing goes to the printer that the program could forget: an edition is saved before its sheets are written, and never changes afterwards.
8. Two different printings of a document never share a version, so nobody is left with stale paper.
9. Pulling a document that was issued loses nothing that I did to it.
10. The program never writes over a printed file, or over a change to the case that it hasn't read.
11. Whichever sheets I followed before, following this one never overfills a binder.
12. Carrying a volume never changes any document's section. Having no section counts as a section.
13. An outside holder is never given a team-only document. Nothing printed for them names one, or a section that their set leaves out, except to take back what they already have.
14. A document loses its mark only when I clear it or undo the marking.
15. A tab is in the volume and the section that my index says, and every tab in my binders has just one line there.
16. My index never calls a tab withdrawn while it's in the edition.
17. An outside index gives no title that isn't in its binders.
18. An outside holder is never "up to date" while they have, or may have, a marked document.

## Other rules
- Tab numbers look like 12, 12.1 and 12.0.99. A newcomer gets the shortest unused number between its neighbors', and the lowest of those. One after the last numbered document gets the next whole number. One between documents that are out of sequence is numbered after the one in front of it.
- Where that would give newcomers numbers of three or more parts with 0 next to last, such as 12.0.1, they instead take the highest unused endings, up to 99, that keep them in order between their neighbors. If too few are free for all the newcomers that stand together, none of them does.
- A document that's moved or revised keeps its tab. Tabs can therefore be out of sequence, so every edition has a contents list. Whether a revision is still the same document is the user's judgment.
- Every contents list ends with an index of its tabs and the withdrawn ones, in number order, unless there are none. A line has the title, the volume and any section in that list's own set, with no version, page count or mark. The index changes no thickness or total, and gives nobody a sheet.
- A tab is withdrawn if an earlier edition had its document and this one doesn't. Its line has the number of the edition after the last one that had it, and in the team's index, its title from that last one. A document that was never issued has no line.
- The outside index has no line for a document that's marked now, whether it's in the edition or pulled, or for a withdrawn one that was marked in the last edition that had it.
- A sheet may relabel whole binders, or move a divider in place of a document, if that moves fewer documents.
- Of the ways that move the fewest documents, a sheet takes one that lifts out the fewest. So a volume that has merely outgrown its binder is changed in one step, even if a bigger binder is being put away.
- The outline's "move" hints are the moves on the sheet of a team holder who has the latest edition. Neither they nor "to move" count a document that only goes along when its binder is changed.
- A newcomer's number is yellow, and may change, until its edition is issued.
- Thickness is counted in sheets: one for each page, each tab and each divider. The contents list goes in a pocket, and doesn't count.
- An edition has one binder size, 500 sheets at first, and every binder that's started or changed is that size.
- The step that changes a binder comes after any relabeling, and gives the volume's new number and its thickness.
- A page count or a binder's size is from 1 to 99,999.
- An outline may be too thick while it's being worked on, but can't be printed. A document that's thicker than a binder needs bigger binders.
- When a volume is split, the empty volumes right behind it are used first, in order, and any that aren't needed stay. What's still left goes to the front of the next volume if it all fits there, and otherwise starts a new one.
- A section can run on into the next volume, with no second divider. Removing a divider or a volume's heading leaves its documents where they are.
- Documents whose divider is removed, or is dropped elsewhere without them, join the section in front.
- Rows that include a divider land only at the end of a section, so they never take over another's documents. A volume that has a divider therefore steps past a whole section that runs over several volumes.
- If a volume's step would change a document's section, nothing moves and there's nothing to undo. The screen names the section that the first such document would leave, or the one it would join if it has none.
- No two sections, and no two holders, have the same name, whatever its capitals or invisible marks.
- Renaming a section replaces its divider. Renaming a document changes only the contents list.
- A new document starts as team only if its section has other documents and all are marked. The documents in front of the first divider count as a section. A restored document comes back with its own mark, wherever it goes.
- A `w` that's refused leaves any rows picked up, and nothing to undo.
- Marking is a change to issue, and makes no new version. A team holder's sheet then only changes their contents list.
- An edition's outside set goes by that edition's marks. It also leaves out a section or a volume that was empty to begin with.
- A new holder starts as outside if the outline has a marked document. Switching a holder changes nothing that they hold, needs no new edition, and isn't covered by undo.
- An outside holder returns any copy of a document that's marked now, under the title and page count that they know. A pulled document has the mark that it would be restored with. Dividers are discarded. A sheet that has anything under RETURN has the old contents list sent back too, and any other has it discarded.
- An outside holder is up to date if they have no CHECK, and have an outside set with the current one's volumes, contents and titles, whatever the binder size. `A` leaves their record alone if they have no CHECK and their set matches the latest edition's in that way. Someone who has the other set always gets a sheet, if only to change the contents list.
- Printing issues an edition but doesn't change what anyone holds. The user records that once a binder is really updated.
- Printing again with no changes makes that edition's sheets for the holders who still need it. If one of the edition's files has exactly that text, the screen names the first such file and nothing is written. A file that the user may not read doesn't count. The team's files and the outside ones are compared and numbered separately.
- Undo covers the outline, its marks and the binder size, back to the last edition that was issued or the start of the run.
- A pulled document is restored as it left the outline, with any revision, new title or mark. If case.json has no record of that, it's restored as it was last issued. A document that was never issued can only be brought back by undo.
- A case.json that was edited so that a document's version goes down, or has two page counts, isn't opened.
- In a case.json that was edited to have the largest numbers that can be read, documents can still be added. A newcomer after such a tab gets another part. A document that was issued with such a version can't be revised, and the screen says to add it as a new one.
- A case isn't opened if its folder has any file, the team's or an outside one, of an edition that case.json doesn't know, as when case.json is missing or came from an old backup. Moving such files away lets it open, and their tab numbers are then free again.
- On one computer, a case can be open in only one window.
- If case.json has changed since a window last read or saved it, the window says so, and won't issue or print again. From then on it saves to case-kept.json, or to the first free name of case-kept-2.json and so on. Quitting names that file again, and the exit code is as usual.
- A window looks for such a change when it saves, prints or quits. One that has never saved or changed anything leaves no file when it quits.
- An edition that couldn't be saved counts as changed elsewhere if a file with its number arrives meanwhile.
- Nothing is issued or printed while the folder has a file of an edition that's later than those the window knows.
- A case.json that has gone missing is written again when the window saves, prints or quits.
- Printed lines are at most 74 columns wide, and a word that's wider than a line is broken.
- Editions are dated in local time, or in UTC if the time zone can't be found.
- If a save fails, the screen says so and it's tried again. If it still fails at the end, the case is printed to the terminal and the exit code is 1.
