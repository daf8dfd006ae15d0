# Notes

There are no open questions. SPEC.md and README.md say what the app does, and aren't repeated here.

## Rules that always hold

### Who may do what
| | Colleague | Store specialist | Chief cataloger |
|-|-|-|-|
| Look up a book, and read the books, subjects, stores, gaps and history | yes | yes | yes |
| Add, paste and edit books, and download a batch | yes | yes | yes |
| Change a store's mappings and categories | no | their own stores | yes |
| Make, discard and confirm a store's batch | no | their own stores | yes |
| Delete a book, or move a subject's books | no | no | yes |
| Change the tree of subjects | no | no | yes |
| Add, rename and remove stores, set their caps and assign them | no | no | yes |
| Invite people, give roles and see email addresses | no | no | yes |

- The brief's "anyone" is anyone who is signed in. A visitor sees nothing, and can only get an account
  by a chief's invitation.
- Disabling or demoting a chief, even one who has only been invited, withdraws for good each
  unaccepted invitation that they were the last to send, and any that has no known sender.
- A specialist loses their stores if they're disabled or given another role, even by a second
  invitation.

### A book's categories
- A subject uses its own mapping, or else its nearest mapped ancestor's.
- A book never gets a retired category. A subject whose categories are all retired counts as
  unmapped in that store, and borrows. If only some are, it keeps the rest and borrows nothing.
- The cap is filled with all of the first subject's categories, in the specialist's order, then all
  of the second's, whether they're exact or borrowed. A duplicate is dropped, and uses up no place.
  A book never gets more than the cap, and loses none while there's room.
- A category is marked as borrowed unless one of the book's own subjects is mapped to it. If one
  borrows it and another maps to it, it's exact, and keeps the earlier of its places.
- Every subject that gets nothing from a store is in exactly one of that store's gaps. A gap is a
  whole branch in which nothing gets a category, which is never split up, or else one heading that
  gets nothing though something beneath it does.

### What each store was sent
- A book is up to date exactly when today's lookup gives it categories, and their codes, in order, are
  those of its last confirmed batch for that store. Otherwise it has no category, or else was never
  sent, or else has changed. The last two are due.
- A store has at most one open batch, of its first 2,000 due books by ISBN, and never an empty one.
  Its file never changes, even if one of its books is deleted, and it's closed only once.
- Only confirming a batch records a sending. It records the batch's codes, and not today's, and skips
  a book that's been deleted, even if its ISBN has been added again.
- A record of what was sent only goes with its book or its store.

### Moving a subject's books
- In each book that has the old subject, the chosen one takes its place. A book that has both counts
  as moved, and keeps the earlier place. The title and the other subjects stay, in order.
- A move changes no other book, even one that has a narrower subject, and no subject or mapping.
- A move is all or nothing. It's refused if the two subjects are the same, if either has been deleted,
  if no book has the old one, or if the number of books isn't the one that the chief was told.

### What's saved
- A book's ISBN is 13 digits, starts with 978 or 979, has the right check digit, is unique and never
  changes. It has 1 to 20 subjects, each once, and they all exist.
- The subjects are a tree: each one's parent exists, and none is beneath itself.
- No two subjects have the same code, nor two stores, nor two categories of one store.
- A mapping joins a subject that exists to categories of that same store, each once. Nobody adds a
  retired category to one.
- No change takes a mapping beyond 50 categories, counting retired ones, or a subject beyond level
  20, where the top is level 1. A move counts its whole branch. Older rows that are beyond a limit
  still answer, and can be changed in any way that doesn't make them longer or deeper.
- A subject can't be deleted while it has a book or a narrower subject, nor a category while a mapping
  has it. A subject's mappings go with it. A store's categories, mappings, batch and records of what
  was sent go with it.

### Working at the same time
- Nobody's edit of a book, subject, store, category or mapping overwrites one that they haven't been
  shown. The form names the broader subject, specialists, subjects or categories that are saved now.
- A subject or a store isn't deleted if anything that would go with it has changed since the chief's
  screen was drawn.

### Text
- No tab, line break or other control character gets into a book's title, or into the code, name or
  English name of a subject, a store or a category. A person's name can have one.
- Text is *blank* if it has only spaces and characters that Unicode calls ignorable. No title or name,
  including a person's, is added or changed to a blank one, though an older one can stay through an
  edit, a move or a paste. A blank English name is saved as empty.
- Just six of those characters are *invisible*: U+00AD, U+200B to U+200D, U+2060 and U+FEFF. They're
  removed from a code before it's trimmed, measured, compared and saved, but not from a name.
  They're ignored when picking a subject or a category, and in a search of a store's map or the books.
  An older code keeps them until its row is edited, and counts as taken without them. If it has a
  clean twin, a paste means the twin, and an edit has to give it another code.

### Pastes
- A paste changes no saved row, and adds all of its new rows or none. One bad row stops it, as does a
  line break or a control character in any cell, even in a spare column, which is otherwise ignored.
- A paste saves a title or a name as its form would, with every apostrophe. The one exception is that
  a cell that's wholly in straight quotation marks loses them, unless a stray one elsewhere in the
  paste shows that they aren't a spreadsheet's.

### The history
- The history is never rewritten. An entry is under the name that its author had just before the
  change, and no later change alters that. One from before names were kept has the name that it
  showed until then. No entry has an email address.
- Each of these changes has an entry, and nothing else does. So there's none for a role, an addition,
  or an invitation, even a second one under another name.

| Change | What its entry gives |
|-|-|
| A mapping changes | The store, the subject, and the categories before and after |
| A category is retired or restored, or gets a new code or name | The store, and the category before and after |
| A store gets a new cap | The store and both caps |
| Someone gains or loses a store | The store, and the name that they had until then |
| A store is deleted | The store. This one entry covers its mappings and specialists |
| A subject is moved in the tree | The subject and its new place |
| A subject is deleted | The subject, and each store that mapped it, with those categories in order, even retired ones |
| A book's subjects change, even in their order, or it's deleted | Its ISBN, its latest title, and its subjects before and after |
| A subject's books are moved | Both subjects and the number of books. This one entry lists each book as above |
| A batch is confirmed | The store, and the number of books that were recorded |
| A person's name is edited | Both names |
| The sample is loaded | Just that. This one entry covers its mappings and retirements |

## Other rules
- A code has up to 40 characters, a person's name up to 100, and any other name or a title up to 200.
  Codes, titles and the names of subjects, stores and categories are trimmed. Names may repeat, so the
  history and the lists of categories that were changed or left out give their codes too.
- Codes are compared without regard to case or to wide letters. They're listed as text, so A10 comes
  before A2, as in a library's classification.
- An ISBN may be typed with any kind of hyphen, dash or space, with wide digits, and with any ignorable
  character. A search of the books finds part of one, typed in those ways, or every word in a title.
- A lookup has up to 20 subjects, and its link always gives today's answer.
- No dialog saves or moves books while its search has unpicked text, other than spaces. It says to
  pick or clear that.
- Unmapped shows ten of each store's gaps at a time, in the tree's order.
- A mapping keeps a retired category until someone removes it, so restoring the category undoes the
  retirement.
- A subject's number of books leaves out those that only have a narrower subject.
- A pasted row needs a code or an ISBN that no row above it has, which loses a leading apostrophe that
  a spreadsheet might need, as in `'01.03`. A pasted book needs a title and subjects that exist, even
  if its ISBN is saved, though only a saved one may have no subjects.
- A pasted row that's already saved is skipped. Its name, English name, broader subject, title or
  subjects are listed if they differ, in row order, in a dialog that stays until it's closed. An empty
  cell is no difference. Text is compared exactly, once trimmed, a book's subjects in order, and a
  broader subject by its code, even if no subject has the pasted one.
- An open batch counts its deleted books apart from those that have other codes now.
- Copying and downloading give the official names in either language, and files have English headings.
  A batch's file only puts an apostrophe before a cell that starts with =, +, - or @. A store's map
  also puts one before a code that a spreadsheet might alter.
- Every entry in the history is shown whole, with a move's books on a screen of their own.
- The sample can only be loaded while there are no subjects or stores.
