# Reviews

## 2027-01-08, at 86cc264

Two bugs, and neither is in moving a subject's books.

### Bugs, worst first

**1. A paste silently drops the apostrophe at the start of a title or a name.**
- Input: load the sample, and under Books paste these three cells: `9787000000056`, `'97香港回归`, `B1`.
- Right answer: the title is `'97香港回归`, as it would be from the book's form. NOTES.md only has a
  title trimmed, and a short year is an ordinary way for one to start.
- What happened: the paste succeeded with no warning, and saved `97香港回归`.
  - `'48 Hours` and `'90s Kids` lose theirs too, though `'68` and `'Salem's Lot` don't. The altered
    title goes into the store's batch file, as `007` did for `'007`.
  - Names are altered too. The category row `9001`, `'90后文学`, `'90s fiction` was saved as `90后文学`
    and `90s fiction`, and a pasted subject's names went the same way.
  - Add a book titled `'98抗洪纪实`, and then paste that same title. It's listed as differing, with
    `98抗洪纪实` as what was pasted.
  - A code that's pasted from a store's downloaded map, such as `'01.03`, is read as `01.03`. That's
    right, and should stay.

**2. With a large tree whose narrow subjects are mapped, Stores and Unmapped are slow, and then don't open.**
- Input: paste subjects 1 to N, named `中国主题n` and `Subject n`, with each beneath n ÷ 10, as in
  test/large_house.py. Add 20 stores. In each, map every tenth subject from N ÷ 5 on to one category.
- Right answer: both screens open. No rule limits the number of subjects, and the ticket in 137d1bc
  asks for every screen within a second with 10,000 books and 20 stores.
- What happened, with the built server and Chromium on one machine:
  - With 5,000 subjects and 10,000 books, Stores took 1.8 to 2.4 s and Unmapped 2.3 s. Each loads
    28 MB of JSON, or 1.7 MB compressed. Subjects, Books and a store's tabs took 0.2 s at most.
  - With 10,000 subjects, the query alone took 3.7 s.
  - With 20,000 subjects and no books, both screens showed only "Something went wrong." The server
    answered 507, "this needs more than a request's memory limit". **Add store** is on no other screen.

### For the owner to decide
- **A move that's too large can't be made at all.** 100,000 books of three subjects moved in 2.6 s, and
  150,000 were refused whole. With the longest titles and 20 of the longest codes, 10,000 moved and
  20,000 didn't. The refusal says to "ask for less at once", which the dialog has no way to do.
- **The move's dialog can name the chosen subject wrongly.** Choose A13, and in another tab change it to
  Z, 别的. The dialog still says "to Historical fiction (A13)", and the books go to Z. It's the same
  subject, but a move has no undo.
- **A pasted title that's wholly in straight quotation marks loses them.** `"Heroes"` is saved as
  `Heroes`. A spreadsheet's own quoting looks the same, so this may have to stay.
- **A title or a name can look blank.** A pasted title of just U+200B or U+3164 is saved, and goes into a
  batch's file. So is a subject's name of just U+200B. A title of just U+FEFF is refused.
- **Two codes can still look the same,** by an invisible character that NOTES.md doesn't list. `A12` with
  U+034F inside it was added beside `A12`, and U+3164 alone was taken as a code.

### What else was tried, and held
- 300 random moves and edits of books with up to 20 subjects, against a separate model. Each move was
  sent twice, and its list in the history was compared too.
- Three callers moving 5,000 books to and fro, with the server killed six times. No move was half made,
  and each that was answered had one entry.
- A move during someone's edit of a book, with an open batch, after the chief was demoted, and with a
  double click, a lost reply or a restart.
- Out-of-date screens that delete a book, a subject or a store, or confirm a batch that's been replaced.
- Every export as a stranger, two chiefs disabling each other at once, and an expired invitation that
  has a store.
- In Chromium: a move and its history, a batch and its file, odd addresses, huge caps, and downloads
  for stores with odd codes. Also pasted titles with commas, formulas and 200 rare characters.

Not tried: real mail, backups, an earlier release's data, Excel itself, and the Chinese page.
