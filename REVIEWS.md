# Reviews

## 2027-01-08, at 86cc264

Two bugs, and neither is in moving a subject's books.

### Bugs, worst first

**1. A paste silently drops the apostrophe at the start of a title or a name.**
- Input: load the sample, and under Books paste these three cells: `9787000000056`, `'97香港回归`, `B1`.
- Right answer: the title is `'97香港回归`, as it would be from the book's form. NOTES.md only has a
  title trimmed, and a short year is an ordinary way for one to start.
- What happened: the paste succeeded with no warning, and saved `97香港回归`.
  - `'48 Hours` and `'90s Kids` lose theirs too, though `'68` and `'Salem's Lot` don't. The altered
    title goes into the store's batch file, as `007` did for `'007`.
  - Names are altered too. The category row `9001`, `'90后文学`, `'90s fiction` was saved as `90后文学`
    and `90s fiction`, and a pasted subject's names went the same way.
  - Add a book titled `'98抗洪纪实`, and then paste that same title. It's listed as differing, with
    `98抗洪纪实` as what was pasted.
  - A code that's pasted from a store's downloaded map, such as `'01.03`, is read as `01.03`. That's
    right, and should stay.

**2. With a large tree whose narrow subjects are mapped, Stores and Unmapped are slow, and then don't open.**
- Input: paste subjects 1 to N, named `中国主题n` and `Subject n`, with each beneath n ÷ 10, as in
  test/large_house.py. Add 20 stores. In each, map every tenth subject from N ÷ 5 on to one category.
- Right answer: both screens open. No rule limits the number of subjects, and the ticket in 137d1bc
  asks for every screen within a second with 10,000 books and 20 stores.
- What happened, with the built server and Chromium on one machine:
  - With 5,000 subjects and 10,000 books, Stores took 1.8 to 2.4 s and Unmapped 2.3 s. Each loads
    28 MB of JSON, or 1.7 MB compressed. Subjects, Books and a store's tabs took 0.2 s at most.
  - With 10,000 subjects, the query alone took 3.7 s.
  - With 20,000 subjects and no books, both screens showed only "Something went wrong." The server
    answered 507, "this needs more than a request's memory limit". **Add store** is on no other screen.

### For the owner to decide
- **A move that's too large can't be made at all.** 100,000 books of three subjects moved in 2.6 s, and
  150,000 were refused whole. With the longest titles and 20 of the longest codes, 10,000 moved and
  20,000 didn't. The refusal says to "ask for less at once", which the dialog has no way to do.
- **The move's dialog can name the chosen subject wrongly.** Choose A13, and in another tab change it to
  Z, 别的. The dialog still says "to Historical fiction (A13)", and the books go to Z. It's the same
  subject, but a move has no undo.
- **A pasted title that's wholly in straight quotation marks loses them.** `"Heroes"` is saved as
  `Heroes`. A spreadsheet's own quoting looks the same, so this may have to stay.
- **A title or a name can look blank.** A pasted title of just U+200B or U+3164 is saved, and goes into a
  batch's file. So is a subject's name of just U+200B. A title of just U+FEFF is refused.
- **Two codes can still look the same,** by an invisible character that NOTES.md doesn't list. `A12` with
  U+034F inside it was added beside `A12`, and U+3164 alone was taken as a code.

### What else was tried, and held
- 300 random moves and edits of books with up to 20 subjects, against a separate model. Each move was
  sent twice, and its list in the history was compared too.
- Three callers moving 5,000 books to and fro, with the server killed six times. No move was half made,
  and each that was answered had one entry.
- A move during someone's edit of a book, with an open batch, after the chief was demoted, and with a
  double click, a lost reply or a restart.
- Out-of-date screens that delete a book, a subject or a store, or confirm a batch that's been replaced.
- Every export as a stranger, two chiefs disabling each other at once, and an expired invitation that
  has a store.
- In Chromium: a move and its history, a batch and its file, odd addresses, huge caps, and downloads
  for stores with odd codes. Also pasted titles with commas, formulas and 200 rare characters.

Not tried: real mail, backups, an earlier release's data, Excel itself, and the Chinese page.

## 2027-01-08, at c96385f

A second look at the same code, mostly at the page in Chromium, the mail and upgrades. Three more bugs,
of which only the first saves anything wrong. The two above are still open.

### Bugs, worst first

**1. Move its books can show one subject and move the books to another.**
- Input: load the sample, and add 江湖 (9787000000025) with A12 and 远行 (9787000000032) with A13. Open
  A12, press **Move its books** and pick A13. Change your mind, type `A14`, and press **Move** without
  clicking the suggestion.
- Right answer: the book goes to A14, or nothing moves until a subject is picked. The ticket has the
  chief told what will move before confirming, and a move has no undo.
- What happened: the field said `A14`, and "Mystery A14" was highlighted beneath it. That suggestion
  covered the sentence that names A13, so the dialog didn't show A13 anywhere. The page said "The books
  were moved.", and 江湖 had A13. Moving it back would take 远行 too. The Chinese page does the same.
- Two other forms also drop what's typed but not picked, with no warning. A subject's form refuses it,
  with "Choose one of the options."
  - Edit B1's mapping in CB, remove 2100, type `5100` and press **Save**. It said "Mapping saved.", and
    B1 had no mapping.
  - Add a book, pick A12, type `D1` and press **Save**. The book had A12 alone. So it did when Enter was
    pressed after `D1` but before the suggestions had come.

**2. When two chiefs move the same subject, the second is shown an internal id.**
- Input: load the sample. Ann edits A22, and picks B2 as its broader subject. Before she saves, Bo moves
  A22 beneath E3. Ann presses **Save**.
- Right answer: she's told that it's now beneath Chinese opera (E3), as the forms for a book and a mapping
  would tell her. NOTES.md has nobody overwrite an edit that they haven't been shown.
- What happened: the form said "This changed to “06648fb2727f6446a376f22897d63bce” while you were
  editing." **Keep mine** and **Save** then replaced Bo's move. Only the dimmed page behind showed E3.
- A store's form doesn't say what changed either. Ann ticks Wei while Bo assigns Xu, and she's only told
  "This changed while you were editing." **Keep mine** and **Save** took the store from Xu.

**3. A column that a paste should ignore can stop it.**
- Input: paste the category `7000`, `哲学`, `Philosophy`, with a fourth cell that holds a note of two
  lines. A spreadsheet copies that cell in quotation marks.
- Right answer: 7000 is added, as it is with a note of one line. NOTES.md says "Columns beyond those that
  it asks for are ignored."
- What happened: the whole paste was refused, with "Row 1 has a cell with a line break…". So was one with
  a direction mark in a spare column, one with a row that had only a note, and a subject's with two lines
  in its fifth cell. A comment in the code says that refusing the line break is meant, so you may prefer
  to change the note.

### For the owner to decide
- **Renaming a person changes who the history says did things.** Wei changed a book's subjects, and Ann
  renamed Wei to Bo, which was another person's name. The old entry then said that Bo had done it, and
  the history had nothing about the rename.
- **A person's name can have a control character.** NOTES.md says that no name can, but may only mean
  subjects, stores and categories. The form took a tab and U+202E, and that person's entry in the history
  was then drawn backwards, ISBN and all.
- **A chief isn't told that an invitation couldn't be mailed.** Inviting an address that the relay refused
  succeeded, and so did `王@例子.中国`, which the relay couldn't take. Only the server's log had the failure.
- **A paste of over 2 MB is refused in English on the Chinese page,** with just "the request is too large".
  That was 35,000 books. Neither the dialog nor NOTES.md gives the limit.
- **Someone else's work can spoil an open form.** A category's form closed when a paste pushed its row to
  the next page, though a notice gave back what had been typed. A store's form couldn't be saved once a
  specialist who had just been ticked was disabled, since their box had gone.

### What else was tried, and held
- Data from 06e7703, upgraded both directly and by way of 8b02ac7. It had twin codes, names of two lines,
  25 levels, a mapping of 60 and an invitation with no sender. Answers, the history and an open batch's
  file were the same after each step. An old page asked to be reloaded, and going back was refused.
- Mail through a relay on this machine, with the relay down, the server killed, and an invitation withdrawn
  before it was sent. Also disabled invitees, second invitations, and ADMIN_EMAIL set to a member's address.
- The Chinese page's screens and forms, and simulated pinyin input with Enter and Escape.
- Ten tabs over plain HTTP, a slow network, Back with a deletion's question open, reordering by dragging,
  and being demoted or disabled with a screen open.
- 10,000 books and 20 stores, with 12 people watching Stores while books were added. Stores took 0.9 to
  1.1 s to show its due counts, and the other screens that were timed took under 0.9 s.
- Two servers on one folder, a missing data file, and one that was cut short. The first two refused to
  start. The last started without its newest changes, and said so in the log.

Not tried: backups, since `stet deploy docker` doesn't run on this machine, a relay with TLS or a login,
Excel itself, and a Chinese font.
