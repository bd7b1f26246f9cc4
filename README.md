# Dividing the Scanned Box

A records office has scanned whole boxes of paper, with nothing to show where one document ends and the next begins. On this page a clerk marks what she sees on each scan. From her marks it proposes the documents, their attachments, and which sheets are absent or repeated. She confirms the divisions, and exports a contents list.

It comes with two boxes of made-up records, Box 14 and Box 9, and she can bring in others as text. There's no server, so the work is saved in the browser and handed on as a file. It's written in Stet, whose pages are experimental, and has only been tried in Chromium.

    stet run --watch                  # serves it at http://127.0.0.1:8080, and needs Node 22.15 or later
    stet prove --thorough             # proves the claims
    stet test --thorough --scripts    # runs the tests, and needs Chromium
    stet release                      # writes the site to site/dist

## Dividing a box

The page takes the text that a scanner has recognized, which has a form feed between scans. This command writes five scans, of which the second is blank:

```sh
tr '~' '\f' > pier.txt <<'END'
REPAIRS TO THE PIER
Ref: HB/91/7    4 May 1991
Enc. Survey SV/91/3
Page 1 of 1
~
~
SURVEY
Ref: SV/91/3    2 May 1991
Page 1 of 3
~
Ref: SV/91/3
Page 3 of 3
~
INVOICE
No. 17/91       3 June 1991
END
```

1. Open the page, and press *Box 14* at the top, which is the box menu. Pick *Bring in a box…*, and choose pier.txt.
2. Press *Divide*, and then *Find typed marks on every scan*. The scans fall into folders, one for each document.
3. Click scan 2, the blank one, and press *Set aside*.
4. Press *Divide* again, and then *Confirm all*.
5. Press *Contents*. You can print this list, or export it as CSV or text:

| No. | Title | Reference | Date | Scans | Status | Notes |
|-|-|-|-|-|-|-|
| 1 | REPAIRS TO THE PIER | HB/91/7 | 4 May 1991 | 1 | Confirmed | |
| 1.1 | SURVEY | SV/91/3 | 2 May 1991 | 3–4 | Confirmed | Sheet 2 is absent. |
| 2 | INVOICE | 17/91 | 3 Jun 1991 | 5 | Confirmed | |
| | Blank sheet | | | 2 | Unplaced | |

To mark handwriting, blots and seals, go to the *Mark* screen, and click a line, drag a box or use *Pick a line*. The page reads the words and guesses their kind, and you can correct both. That screen also explains each proposed boundary, and takes your notes. Press `?` for the keys.

## The words used here

- A *mark* is a box round a heading, a reference, a date, a page counter, a seal or a *mention* of an attachment, such as "Enc. Annex A".
- The *run* is the box's scans in the order that they were scanned, apart from any that you've moved. Dividing it makes the documents.
- The unplaced *pile* has the scans that you've moved out of the run with *Set aside*.
- A scan is *filed* when you move it out of the run into a document of your choosing, with *File in*. *Return to the run* puts a filed or unplaced scan back where it was scanned.
- A *ruling* is your word on the gap before a scan: a document *Begins here*, or the scan *Continues* one. The marks only decide the gaps that have no ruling. Confirming a document rules on all of its gaps.
- A document is *confirmed* when no mark can change its scans, whether or not you confirmed it yourself. Until then it's *proposed*.
- A *choice* is what you pick in a document's attachment menu, such as *Under …* or *On its own*.
- A *finding* is something that the page points out about a document, such as an absent sheet.

## What's proved, and what's only tested

Each rule below is proved for any scans, marks and decisions, apart from what it calls *only tested*. A proof says nothing of a step that stops with an error, and none reaches these three things:

- **The marks.** That a counter or a reference is read rightly, which of several marks counts, and which boundaries and attachments they propose, are only tested.
- **The screens and the buttons.** What's drawn and downloaded, and that each control does its job on the right scan, document or box, are only tested. So is that the printed list fits across upright A4, by wrapping its long cells. Where it breaks between sheets of paper isn't tested.
- **The browser's storage.** That your scans and work are there after a reload or a crash and in other tabs, that one box never changes another, and that a refused file changes nothing, are only tested. So is Undo.

### Documents and the list

- **Every scan is in exactly one document or on the pile.** It's named once in the list's Scans column, and a folder has each of its scans once. Both exports give each row's scans and status. Titles, references, dates, notes and totals are only tested.
- **The pile has the scans that you set aside, and no others.** Moving one scan never puts another on the pile, or takes one off.
- **A scan that you file is in the document that you chose.** Which part keeps it if that document is later divided is only tested.

### Confirming

- **Later marks never move a confirmed boundary.** A ruling always holds, and no mark, note or move of a scan changes it.
- **A confirmed document stays confirmed, with the same scans, whatever is marked later.** The list says *Confirmed* of just those documents.
- **Confirming a document fixes its boundaries just as you see them,** whichever scans you then set aside, file or return. That it moves no other proposed boundary is only tested.
- **A reopened document is no longer confirmed.** Neither confirming nor reopening disturbs another confirmed document. When *Reopen* is offered, and which boundaries it frees, are only tested.

### Duplicate and absent sheets

- **Two scans are called duplicates only when their counter, reference and text all match.** The counter and the reference have to be marked on both. Gathering a scan's text is only tested.
- **A sheet is reported absent only if the document's counters call for it, and none of its scans has that number.** It's reported once, and has a space in the folder. The wording is only tested.
- **If every scan in a document is blank or has a counter, no absent sheet is overlooked.** Otherwise one can be, since a scan that has writing but no counter may be taken for it. How many are then reported is only tested.

### Attachments

- **An attachment comes after what it's attached to,** in the box and in the list, and is numbered under it. No two documents share a number.
- **A mention that gives a reference neither attaches, nor is answered by, a document that has only other references.** Reading and comparing the references, gathering a document's mentions and attachments, and finding the right document are only tested.
- **Your choice overrules the marks,** as long as the document begins at the same scan. That the choice stays with it when that scan leaves the run or returns is only tested.
- **Your choice is either in effect or pointed out,** while its scan is in the run. That no other is pointed out, how the finding is worded and listed, and which document is meant once the scan that you attached to is filed elsewhere, are only tested.
- **No mark, note or ruling changes a choice, and moving another scan doesn't lose it.** It may pass to a first scan that returns, or come to name another scan of the same document. One that only attached a document to a part of itself may give way to the choice on a scan that leaves.
- **Applying or dropping a choice that no longer holds changes no mark, ruling or scan's place,** and no other choice but the one that it replaces. Confirmed documents keep their scans. That proposed ones do too, when *Apply it* is offered, and which such choices the attachment menu answers, are only tested.

### Finding typed marks

- **In recognized text, it never makes a counter of a figure such as "3.", "18.75" or "12,400", or of a bare number that shares its line.** Dividing up a line, that real counters are found, and all else about what it takes, are only tested.
- **It never removes, changes or supersedes a mark that's already there,** and doing it again at once adds none.

### Files and boxes

- **Every word that you bring in is on the scan that it came from, once and in order.** Evening out line endings, odd spaces and byte-order marks beforehand, and where on the sheet each word goes, are only tested.
- **The check of a box's size refuses just the text that's too large, or has no writing.** Measuring a line, that every file goes through this check, and that nothing else refuses a good file, are only tested.
- **A saved box reads back with the same name, scans, marks, notes and decisions,** if it passes the check that the page makes of any saved box. That every box that you save passes, that a damaged file is refused, and that the copy behaves the same, are only tested.
- **Added scans go after the box's last, in the run, with no marks or notes.** The file is read as if it were brought in. The box keeps its name, and every earlier scan keeps its number, words, marks, note and decisions. A box that passed the check of a saved box still does.
- **Scans that would take a box over 300 are refused,** and the box stays as it was. That a saved box can't be added is only tested.
- **A confirmed document stays confirmed, with the same scans, when more are added,** whatever is then marked. This assumes that your decisions name only scans that the box has, which is only tested. So is that a proposed last document can take in the new scans.
- **A new box gets the name that was asked for if that's free, and otherwise one that is.** Finding out which names are taken, and which number it gets, are only tested.
- **A box is only removed, or has scans added, after you've answered yes.**

The compiler also checks that no handler rules on a gap, moves a scan, or makes or drops a choice except through deciding.stet. Undo and *Start this box over* replace the work as a whole, so they can take a ruling back. Adding scans rules on the gap after a confirmed last document.

Anything else is only tested. The page tests run the example above, and compare both built-in boxes with answers worked out by hand. rules/clerk.tests takes random steps on a small box, and test/crash.mjs kills Chromium in the middle of the work.

## The rules in detail

### Reading a mark

- If a scan has two headings, references, dates or counters, the later mark that can be read counts. A date, a counter or a reference that has a "?" in it is left for you to correct, as a blotted one is.
- Marking the same words again keeps your corrections, unless you've picked a tool of another kind. You can mark anything as any kind, and a mark stays even if the page wouldn't have found it.
- A reference is put in capitals, and loses the punctuation round it and its label, even "Your ref:". It keeps every sign inside it, and a bracket at either end whose partner is inside it, as in SV/91/3(A) or (A)91/3.
- "No." followed only by a number, as in "No. 12/91" or "No. 12", is a reference, even if the point or the space is missing. So is "Ref: HB/12/5/91", though it has a date in it. "Sheet No. 2" is a counter.
- A date has its day first, except in 1987-03-12, and the day may end in st, nd, rd or th. A year of two digits is from 1930 to 2029.

### What *Find typed marks* takes

In any box, it takes a mention whose first word is "Enc." or "Encl.". In recognized text, a tab or two or more spaces divide a line into *pieces*. A click marks one piece, and *Find typed marks* takes these:

- It takes a piece as a counter if it can be read as one, and either:
  - it begins with "Page", "Sheet" or "p.", in capitals or not, or is a whole number between dashes, such as "- 2 -", wherever it stands; or
  - it has the form "2", "(2)", "2/3" or "2 of 3", and is the only piece on the scan's first or last written line.
- It takes only the first date on a scan, and only the first reference. It passes over a piece that begins with the words "Your ref", or with "Your reference" if it has a number. If the first has a "?" in it, or you've marked it as something else, no later one is taken in its place.
- Of the other pieces in the first ten written lines, the heading is the last that's in capitals and has a word with four capitals in a row. A piece that was passed over can't be the heading.

### Confirmed documents

- A box's only scan is confirmed, as is a single scan between two confirmed documents. Where there's no *Reopen*, a line says why.
- A confirmed document's title and findings still follow the marks. So does what it's attached to, unless you've made a choice.
- *Continues* is a ruling, and so is *Join*, which only a proposed document has. Neither asks first. They take back a boundary that's shared with a confirmed document, which may go back to proposed.

### Moving a scan

- A confirmed boundary outlasts the scan that it stood before.
- A scan that returns to the run goes into a confirmed document only if it lies between that one's boundaries. So a document isn't shown as confirmed while the marks could still decide whether a returning scan joins it.
- A document's filed scans, its choice and whatever you've attached to it go with its first scan, so the first part keeps them if it's divided. They stay with the document when that scan leaves the run or returns.
- If a document has only filed scans left, they keep its place in the list. It's shown as confirmed, since no mark can move them, but it has no boundaries and takes no scan in. Instead, when the scan that left it last returns, that scan goes wherever the rulings and the marks put it, and the filed scans follow. So they too go into a confirmed document only if that scan lies between its boundaries, and otherwise their document may be proposed again.

### Absent and repeated sheets

- A scan's *text* is all that's written or stamped on it, so a copy with a note in its margin isn't a duplicate. In recognized text, spacing and line breaks make no difference. A duplicate stays in its document, and is noted.
- A blank scan never stands for a sheet, and stays in its document until you move it. Any other scan in the run that has no counter is taken for one of the sheets between the counted scans on either side. A filed scan with no counter stands for no sheet, since nothing says which it is.

### Which document a mention means

- A mention that has a document's marked reference attaches it from anywhere later in the box. One that has its name, such as "Annex A", only attaches a document that follows straight on, or follows the other attachments.
- If two documents mention the same one, it goes under the later. A mention that no attachment answers has the finding "No attachment matches…", once for its document.
- A mention or a heading *gives a reference* when it has a word with a digit after "No.", or a word that has a digit and a "/" or "-" and isn't a date. Any other whole number, such as the 12 of "12 April", is no reference.
- Such a mention only matches a document that has that reference, in its heading or marked, or that has none and matches by name.

### Your choice of attachment

If a document's first scan leaves the run, and the next has a choice of its own, that one holds meanwhile, and each keeps its own afterward. A choice that only attached the next scan to the rest of its document gives way to one for the whole. The choice on a scan that returns to the middle or the end of a document is forgotten.

A choice has *lapsed* when its scan is in the run, and its document isn't where you chose. That happens when an earlier scan comes to begin the document, or the other document is set aside. It hasn't lapsed if the document is there anyway, or if the two have become one. A document that has only filed scans has none in the run, so its choice is never pointed out.

A lapsed choice is a finding of the document that now has the scan, confirmed or not, on the screens and in the exports. While an *Under …* has lapsed, the menu doesn't tick *On its own*. The choice holds again if its scan begins a document again, or the other document comes back. Or you can answer it, in one step of Undo:

- *Apply it* makes it the choice for the whole document. It's offered only if the document can go there, so not under a later document or a scan on the pile.
- *Drop it* forgets that choice.
- Picking anything in the attachment menu answers all of the document's lapsed choices, and replaces any that would lapse because of it.

### Bringing in a box

- *Bring in a box…* takes UTF-8 text or a saved box, and always adds a new box. It doesn't take pictures.
- Text opens at scan 1, unmarked, and is named after its file, without the extension. If a box has the name, the new one gets " (2)", or the next free number. So a second "harbour (2)" becomes "harbour (2) (2)".
- A scan with no writing is a blank sheet, but the file's last form feed begins no scan if no writing follows. A byte-order mark and Windows line endings are ignored, a lone carriage return ends a line, and any Unicode space is a space.
- A box may have 300 scans, each of 100 lines of 200 characters. Blank lines at a scan's top and foot don't count, but spaces at the end of a line do. A letter with its accents is one character, however it's encoded.
- A file is refused if it isn't UTF-8, has a zero byte, has no writing, is too large, or is a saved box that's damaged or cut short, or if the browser has no room. Nothing changes, and a message with the file's name and the reason stays until you dismiss it.
- Each scan is drawn as a straight, clean typed sheet with the file's lines and spacing, shrunk if it wouldn't fit. Its thumbnail has a stroke for each piece.
- Tab stops are eight columns apart, unless that would make a sheet over 400 columns wide, when a tab is drawn as two spaces. A wide character, as in Chinese, takes two columns. Within a piece, Hebrew and Arabic words run from right to left.

### Adding scans

- *Add scans…* adds a later batch or a late sheet to a box of recognized text, so not to Boxes 14 and 9 or copies of them. Scans can't be taken out again.
- Its file is read and refused as one that's brought in is. It's also refused if it's a saved box, or would take the box over 300 scans.
- The first new scan opens on the Mark screen. If the box ended with a confirmed document, that scan begins another, until you press *Continues*.
- *Start this box over* keeps the added scans, and clears that boundary.

### Saving, Undo and other tabs

- Your work on every box outlasts a crash of the browser, apart from the last two seconds at most. What an earlier version of the page saved still opens.
- *Save to a file* downloads the open box, built in or not, as NAME.box. That has its name, its scans and all your work, but not Undo's steps, and opens in any browser. The file can be renamed, but its checksum refuses any edit. A copy of a built-in box keeps its subject and the Waterworks' name on its list, and starts over as the original does.
- *Remove this box…* is for boxes that were brought in. Undo can't bring one back, and every tab that had it open goes to Box 14.
- Undo goes back 200 steps, and what you type in one visit to a field is one step. The steps are forgotten when you reload or change boxes, when any tab adds scans to the box, and when another tab changes its work.
- Another tab that has the box open stays at its scan and screen when scans are added. If two tabs add scans, both batches are kept, in the order that you said yes, unless the second no longer fits.

## Limits

### In finding and reading marks

- A page number is missed if it has no label and shares its line, as beside a running title, or if it has another form, such as "2.", "2 / 3" or "(Page 2)".
- A total such as "40", or a reference such as "12/91", is taken for a counter if it's alone on the first or last line. So is a piece such as "p. 12" in an index, or a sentence's last line "page 40.". Many sheets may then be reported absent.
- The later of two counters counts, so a "- 2 -" at the foot overrules "Page 2 of 3", and can hide that sheet 3 is absent.
- A date is only found as a piece of up to three words, so not in a sentence or in "Date: 9 May 1991". "June 12, 1991" isn't read as one.
- The first date or reference may be the wrong one. A table's row, a clause number such as "2.1.10" or a time such as "10:05:30" may give the date. A "No. 5" in a table may give the reference, and so may "Tel. No. 555-0142", which can make two letters one.
- "Ref: 4471" isn't found, nor is a labeled reference of over three words, such as "Our ref: HB/91/7 (2)". One whose label is spelled "Reference" is missed, or becomes the date or the heading.
- "ORDER No. 12/91" is taken for a reference and not a heading. It differs from "No. 12/91", as "My ref: HB/91/7" does from "Ref: HB/91/7". That can split a document, and report sheets absent from both parts.
- A tab after "Our ref:" or "Enc." parts it from what follows, so the reference or the enclosure is lost. "Enc.HB/91/3", with no space, isn't found as a mention, though it works if you mark it as one.
- A signature or a date in capitals may become the heading. No heading is found in an alphabet that has no capitals.
- Words whose accents are encoded differently count as different, for duplicates and for mentions.

### In matching mentions

- An attachment can't come first. A document that was scanned before the letter that mentions it stands alone, and the letter has "No attachment matches…".
- A name doesn't reach past a blank scan that has become a document of its own, as the back of "Page 1 of 1" does. Set the blank scan aside, and the annex is attached.
- "Enc. Invoice 4471" and "Enc. Order 12/4/91" give no reference, so either takes any invoice or order that follows straight on. The first doesn't find No. 4471 further off.
- Any word of the right form is a reference, even a date after "No.". So "Enc. 3-page survey" doesn't match a survey that has a reference, and "Enc. Annex to order 12/91" doesn't match an annex that has only its own.
- A marked reference has to be given whole. So "87/114" doesn't match FIN 87/114, nor "HB/91/7" HB/91/7 (2), and "Enc. Copy of 12/91" doesn't find ORDER NO. 12/91. Only a document that matches by name may have the words before its "No." left out.
- Only spaces divide the references in a mention, so "HB/91/7 (2)" does match HB/91/7, and "Invoice:17/91" doesn't match 17/91.
- A heading's reference doesn't attach its document from further off.
- A heading of three or more words that begins like "Annex" or "Schedule" is named by its first two, unless the second is "of". So "Enc. Schedule for dredging" takes SCHEDULE FOR NIGHT WATCHMEN.
- One document answers a whole line, so "Enc. Annex A and Annex B" doesn't report that one of them is missing.
- "Enc. Annexes A and B", or a name in curly quotes, matches nothing.
- Attaching a document by hand doesn't answer a mention that it doesn't match, so "No attachment matches…" stays.

### In dividing

- Both halves of a report that came in two batches can be *Confirmed* though you confirmed neither. Each lacks the other's sheets, until *Continues* makes them one.
- A sheet that's scanned again, or two late sheets of one report, can make a document of their own, whose absent sheets are counted though they're in the box. Two such sheets aren't suggested for their report.
- A first sheet that's added late and filed doesn't replace its document's title or date.

### In the browser

- A double click on a mark's × removes the next mark too.
- Typing a note can lag in a box of 300 letters that each lack several enclosures.
- Tabs take turns to add scans by the browser's lock, which needs HTTPS or localhost. Without it, one of two batches that are added at the same instant may be lost, though both tabs say that theirs was added.
- If two tabs bring in boxes of one name at the same instant, both are kept, and they may share the name.
- Reload any tab that has an early version of the page. Its changes to Box 14 or 9 may not be seen once you've changed that box in this one.

## The code

| In site/src | What's there |
|-|-|
| rules/ | The rules and their claims, with no page in them. survey.stet puts them together, confirmed.stet says what *Confirmed* promises, and clues.stet has the weights behind a proposal |
| rules/, for text | words.stet says which way of dividing a text to use, and labels.stet spells "Ref", "No." and "Enc.". counters.stet, dates.stet and references.stet read marks, and mentions.stet matches them |
| rules/, for choices | choice.stet says what one is, handover.stet passes it between scans, and lapses.stet finds those that no longer hold |
| paper/ | Where each word is on a scan, and what a drawn box takes. typesetter.stet sets out recognized text, and typed_marks.stet finds its marks |
| boxes/ | The made-up records, as scripts that paper/typist.stet describes, and the two kinds of file that can be brought in |
| state.stet | What the views draw. It's worked out from the open box in opening.stet, the tab's place in bookmark.stet, and the work in stores.stet |
| marking.stet, deciding.stet, commands.stet | The changes that the clerk can make. Each goes through editing.stet, which has Undo |
| shelf.stet, handing.stet | The boxes that have been brought in, and bringing in, adding to, saving and removing one |
| views/ | What's drawn, each with its styles and its page tests |
| helpers.tests, samples.tests | The steps and the made-up texts that tests share. The others are named for the file or the job that they test |

It uses Stet's look, panes, zoomable, data_table, diff_view, undo, icons, tabs, menus, dialog, toasts, tooltips, shortcuts and the file button of uploads, whose queue is for a server. Two parts that might have fitted were left out. extra/sortable reorders rows, and the order of the scans is evidence that mustn't change. extra/tree_view lists an attachment under its parent, where the folders have to stay in the order of the box, and the contents list needs columns.
