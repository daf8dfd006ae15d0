# Notes

## Open questions
There are none.

## Rules that always hold

### Who may do what
| | Colleague | Store specialist | Chief cataloger |
|-|-|-|-|
| Look up a book, and read the subjects, stores, gaps and history | yes | yes | yes |
| Change a store's mappings and categories | no | their own stores | yes |
| Change the tree of subjects | no | no | yes |
| Add, rename and remove stores, set their caps and assign them | no | no | yes |
| Invite people, give roles and see email addresses | no | no | yes |

The brief's "anyone" is anyone who is signed in, and accounts are by a chief cataloger's invitation.
A visitor who isn't signed in sees nothing.

Disabling or demoting a chief leaves none of their invitations usable. Those are the unaccepted ones
that they were the last to send, whatever the role, and any that have no known sender.

### A book's categories
- A subject uses its own mapping, or else its nearest mapped ancestor's.
- A book never gets a retired category. A subject whose categories are all retired counts as
  unmapped in that store, and borrows. If only some are, it keeps the rest and borrows nothing.
- The cap is filled with all of the first subject's categories, in the specialist's order, then all
  of the second's, whether they're exact or borrowed. So one subject can fill it by itself.
- A book never gets the same category twice, and a duplicate never uses up a place under the cap.
- A book never gets more categories than the store allows, and loses none while there's room.
- A category is marked as borrowed unless one of the book's own subjects is mapped to it. If one
  borrows it and another maps to it, it's exact, and keeps the earlier of its places.
- Every subject that gets nothing from a store is counted in exactly one of that store's gaps.
- A branch in which nothing gets a category is never split into several gaps.

### What's saved
- The subjects are a tree: each one's parent exists, and none is beneath itself.
- No two subjects have the same code, and no two categories of one store do.
- A mapping joins a subject that exists to categories of that same store, each once.
- Nobody adds a retired category to a mapping.
- No change takes a mapping beyond 50 categories, counting retired ones, or a subject beyond level
  20, where the top is level 1. A move counts its whole branch. Older rows that are beyond a limit
  still answer, and can be changed in any way that doesn't make them longer or deeper.
- Nobody's edit of a subject, store, category or mapping overwrites one that they haven't been shown.
- A subject or a store isn't deleted if anything that would go with it has changed since the chief's
  screen was drawn.
- No code or name is added that has a tab, a line break or another control character.
- No code is added that has an invisible character: U+00AD, U+200B to U+200D, U+2060 or U+FEFF.
- No mapping changes without an entry in the history, under its author's name, that gives the store,
  the subject and the categories before and after. One entry does for all the mappings that go with
  a deleted store, or come with the sample. A deleted subject's one entry lists each store that mapped
  it, with those categories in order, including any that are retired.
- Nor does a retirement, a restoration, a category's new code or name, a move, a change of cap, or
  the deletion of a subject or a store go without an entry that says so.
- Nobody gains or loses a store without an entry under the acting chief's name. It gives the store
  and the name that the person had until then, and never their address. A deleted store's one entry
  covers its specialists.
- History is never rewritten.

## Other rules
- Every subject, store and category has a code of up to 40 characters, a name of up to 200, and
  perhaps an English name. Names may repeat, so the history and the lists of categories that were
  changed or left out give their codes too.
- Codes are compared without regard to case or to wide letters. They're listed as text, so A10 comes
  before A2, as in a library's classification.
- Invisible characters are removed from a code, or a broader subject's, before it's trimmed,
  measured, compared and saved. If nothing is left, it's empty. Names keep them. They're ignored when
  picking a subject or a category, and in a search of a store's map.
- An older code keeps its invisible characters until its row is edited, and counts as taken without
  them. If it has a clean twin, a paste means the twin, and an edit has to give it another code.
 up to 20 subjects. It isn't saved, and its link always gives today's answer.
- A gap is either a whole branch in which nothing is mapped, or one heading that gets nothing though
  something beneath it is mapped.
- A mapping keeps a retired category until someone removes it, so restoring the category undoes the
  retirement. A category can only be deleted while no mapping has it.
- A subject can only be deleted once it has no narrower ones, and its mappings go with it. Deleting a
  store deletes its categories and mappings. Neither can be undone.
- A specialist loses their stores if their account is disabled or their role changes, even by a
  second invitation.
- Someone who has only been invited as a chief counts as one, so disabling them or editing their role
  also withdraws the invitations that have no known sender.
- The history leaves out roles, invitations, additions, deleted categories, and a subject's or a
  store's new name or code.
- One bad row stops all of a paste. Columns beyond those that it asks for are ignored.
- A paste changes no saved row. It lists each skipped row's name, English name or broader subject
  that differs from what's saved, in row order, in a dialog that stays until it's closed. An empty
  cell is no difference. Names are compared exactly, once trimmed, and broader subjects by code, even
  if no subject has the pasted one.
- A dialog doesn't ask before it drops what was entered. Escape acts as Cancel.
- Copying and downloading give the official names, in either language. The download's headings are
  in English, and it puts an apostrophe before a code that a spreadsheet might alter.
- The sample can only be loaded while there are no subjects or stores. Its stores are made up.
