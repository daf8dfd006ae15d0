# Notes

## Open questions
- Should an English name that has only spaces and ignorable characters be refused, as a name is? It's
  optional, so it's saved as empty, as one of just spaces always was.
- Should inviting someone again under another name get an entry, as editing their name does? It gets
  none, since the history leaves out invitations, and they can't have done anything yet.

## Rules that always hold

### Who may do what
| | Colleague | Store specialist | Chief cataloger |
|-|-|-|-|
| Look up a book, and read the books, subjects, stores, gaps and history | yes | yes | yes |
| Add, paste and edit books, and download a batch | yes | yes | yes |
| Make, discard and confirm a store's batch | no | their own stores | yes |
| Delete a book, or move a subject's books | no | no | yes |
| Change a store's mappings and categories | no | their own stores | yes |
| Change the tree of subjects | no | no | yes |
| Add, rename and remove stores, set their caps and assign them | no | no | yes |
| Invite people, give roles and see email addresses | no | no | yes |

The brief's "anyone" is anyone who is signed in, and accounts are by a chief cataloger's invitation.
A visitor who isn't signed in sees nothing.

Disabling or demoting a chief leaves none of their invitations usable. Those are the unaccepted ones
that they were the last to send, whatever the role, and any that have no known sender.

### A book's categories
- A subject uses its own mapping, or else its nearest mapped ancestor's.
- A book never gets a retired category. A subject whose categories are all retired counts as
  unmapped in that store, and borrows. If only some are, it keeps the rest and borrows nothing.
- The cap is filled with all of the first subject's categories, in the specialist's order, then all
  of the second's, whether they're exact or borrowed. So one subject can fill it by itself.
- A book never gets the same category twice, and a duplicate never uses up a place under the cap.
- A book never gets more categories than the store allows, and loses none while there's room.
- A category is marked as borrowed unless one of the book's own subjects is mapped to it. If one
  borrows it and another maps to it, it's exact, and keeps the earlier of its places.
- Every subject that gets nothing from a store is counted in exactly one of that store's gaps.
- A branch in which nothing gets a category is never split into several gaps.

### What each store was sent
- A book is up to date exactly when today's lookup gives it categories, and their codes, in order, are
  those of its last confirmed batch for that store. Otherwise it has no category, or else was never
  sent, or else has changed. The last two are due.
- A store has at most one open batch, of its first 2,000 due books by ISBN, and never an empty one.
- A batch's file never changes, and a batch is closed only once.
- Only confirming a batch records a sending. It records the batch's codes, and not today's, and skips
  a book that's been deleted, even if its ISBN has been added again.
- A record of what was sent only goes with its book or its store. A store's batch goes with it too.

### Moving a subject's books
- After a move, no book has the old subject, and every book that had it has the chosen one, once.
- The chosen subject takes the old one's place. The title and the other subjects stay, in order.
- A move changes no other book, even one that has a narrower subject, and no subject or mapping.
- A move is all or nothing. It's refused if the two subjects are the same, if either has been deleted,
  if no book has the old one, or if the number of books isn't the one that the chief was told.

### What's saved
- A book's ISBN is 13 digits, starts with 978 or 979, has the right check digit, is unique and never
  changes. Its title is one line of up to 200 characters.
- A book has 1 to 20 subjects, each once, and they all exist. So one that a book has can't be deleted.
- The subjects are a tree: each one's parent exists, and none is beneath itself.
- No two subjects have the same code, and no two categories of one store do.
- A mapping joins a subject that exists to categories of that same store, each once.
- Nobody adds a retired category to a mapping.
- No change takes a mapping beyond 50 categories, counting retired ones, or a subject beyond level
  20, where the top is level 1. A move counts its whole branch. Older rows that are beyond a limit
  still answer, and can be changed in any way that doesn't make them longer or deeper.
- Nobody's edit of a book, subject, store, category or mapping overwrites one that they haven't been
  shown. The form names the broader subject, specialists, subjects or categories that are saved now.
- No dialog moves books or saves while its search has unpicked text, other than spaces. It stays as it
  is, and says to pick or clear that.
- A subject or a store isn't deleted if anything that would go with it has changed since the chief's
  screen was drawn. For a store, that includes its batch and its records of what was sent.
- A paste saves a title or a name as its form would, apart from a spreadsheet's quotation marks.
- No code or name is added that has a tab, a line break or another control character.
- No title or name, including a person's, is added or changed to one that has only spaces and
  characters that Unicode calls ignorable. An older one can stay through an edit, a move or a paste.
- No code is added that has an invisible character: U+00AD, U+200B to U+200D, U+2060 or U+FEFF.
- No mapping changes without an entry in the history, under its author's name, that gives the store,
  the subject and the categories before and after. One entry does for all the mappings that go with
  a deleted store, or come with the sample. A deleted subject's one entry lists each store that mapped
  it, with those categories in order, including any that are retired.
- Nor does a retirement, a restoration, a category's new code or name, a move, a change of cap, or
  the deletion of a subject or a store go without an entry that says so.
- Nobody gains or loses a store without an entry under the acting chief's name. It gives the store
  and the name that the person had until then, and never their address. A deleted store's one entry
  covers its specialists.
- No book's subjects change, even in their order, and no book is deleted, without an entry that gives
  its ISBN, its title and its subjects before and after.
- A move of a subject's books has one entry, with both subjects and the number of books. It lists each
  of those books in the same way.
- A confirmed batch has one entry, with its store and the number of books that were recorded.
- No edit of a person's name goes without an entry that gives both names, and never their address.
- History is never rewritten, and no later change alters who an entry says made it. That's the name
  that its author had then. An entry from before names were kept has the one that it showed until then.

## Other rules
- Every subject, store and category has a code of up to 40 characters, a name of up to 200, and
  perhaps an English name. Names may repeat, so the history and the lists of categories that were
  changed or left out give their codes too.
- Codes are compared without regard to case or to wide letters. They're listed as text, so A10 comes
  before A2, as in a library's classification.
- Invisible characters are removed from a code, or a broader subject's, before it's trimmed,
  measured, compared and saved. If nothing is left, it's empty. Names keep them. They're ignored when
  picking a subject or a category, and in a search of a store's map.
- An older code keeps its invisible characters until its row is edited, and counts as taken without
  them. If it has a clean twin, a paste means the twin, and an edit has to give it another code.
- A lookup has up to 20 subjects, and its link always gives today's answer. It's only kept if someone
  saves it as a book.
- An ISBN may be typed with any kind of hyphen, dash or space, with wide digits, and with any character
  that Unicode calls ignorable, such as a direction mark. A title is trimmed, and can't be blank.
- A search of the books finds part of an ISBN, typed in any of those ways, or every word in a title.
- A gap is either a whole branch in which nothing is mapped, or one heading that gets nothing though
  something beneath it is mapped. Unmapped shows ten of each store's at a time, in the tree's order.
- A mapping keeps a retired category until someone removes it, so restoring the category undoes the
  retirement. A category can only be deleted while no mapping has it.
- A subject's number of books leaves out those that only have a narrower subject. A book that has both
  of a move's subjects counts as moved, keeps the earlier of their places, and has one subject fewer.
- A subject can only be deleted once it has no narrower ones, and its mappings go with it. Deleting a
  store deletes its categories and mappings. Neither can be undone.
- A specialist loses their stores if their account is disabled or their role changes, even by a
  second invitation.
- Someone who has only been invited as a chief counts as one, so disabling them or editing their role
  also withdraws the invitations that have no known sender.
- The history leaves out roles, invitations, additions, deleted categories, a subject's or a store's
  new name or code, a book's new title, and a batch that's only made or discarded. If one save changes
  a book's title and its subjects, the entry has the new title. Every entry is shown whole, with a
  move's books on a screen of their own.
- A chief who renames themselves does so under their old name.
- One bad row stops all of a paste. Columns beyond those that it asks for aren't saved, but a line
  break or a control character stops a paste even there.
- A pasted cell that's wholly in straight quotation marks loses them, unless a stray one elsewhere in
  the paste shows that they aren't a spreadsheet's.
- A pasted title, name or English name keeps every apostrophe. A code or an ISBN loses a leading one
  that a spreadsheet might need, so `'01.03` is `01.03`.
- A paste changes no saved row. It lists each skipped row's name, English name or broader subject
  that differs from what's saved, in row order, in a dialog that stays until it's closed. An empty
  cell is no difference. Names are compared exactly, once trimmed, and broader subjects by code, even
  if no subject has the pasted one.
- A pasted book needs an ISBN that no row above it has, a title, and at most 20 different subjects,
  which all exist, even if its ISBN is saved. A saved one is skipped, and listed if its title or its
  subjects or their order differ. Only a saved one may have no subjects, which is no difference.
- A closed batch's file isn't kept.
- A batch counts its deleted books apart from those that have other codes now, and its file keeps them.
- A batch's file has English headings and the official names. A cell only gets an apostrophe if it
  starts with =, +, - or @.
- A dialog doesn't ask before it drops what was entered. Escape acts as Cancel.
- Copying and downloading give the official names, in either language. A store's map has its
  headings in English, and puts an apostrophe before a code that a spreadsheet might alter.
- The sample can only be loaded while there are no subjects or stores. Its stores are made up.
