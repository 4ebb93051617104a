# Notes

## Open questions
- **Does a document that moves get a new tab number?** The spec gives in-between numbers only to newcomers, so a document keeps its number for life, and "Tab 12" in someone's notes stays true. After a reordering the tabs are out of sequence, so every edition has a contents list.
- **May a sheet relabel a whole binder?** The spec asks for the fewest documents moved, so it does. If two volumes change places, the holder changes two labels and moves no documents. A divider is moved in place of a document for the same reason.
- **Is a corrected copy "another document"?** It's taken to be the same one, so a new version keeps its tab number. The program can't tell if someone renames a document and revises it into a different one.

## Rules that must always hold
1. If I follow my sheet, my binders are exactly the current edition, whichever edition I had.
2. No other way of getting there would have me move fewer documents.
3. A tab number that was issued means the same document for ever, even after that document is pulled.
4. Every document is whole and in one volume, and no volume that's issued is thicker than its binder.
5. Rearranging never loses a document, or doubles one.
6. The printing list has exactly what the sheets tell their holders to insert.
7. Nothing goes to the printer that the program could forget: an edition is saved before its sheets are written, and never changes afterwards.
