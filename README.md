# Dividing the Scanned Box

A records office has scanned its boxes as unbroken runs of pages. On this page a clerk marks what she sees on each scan, and the run divides itself into documents, with their attachments and their absent and repeated sheets. There are two boxes of made-up records, and she can bring in others. There's no server: the work is saved in the browser, and handed on as a file.

It's written in Stet, whose pages are experimental. It has only been tried in Chromium.

    stet run --watch                  # serves it at http://127.0.0.1:8080, and needs Node 22.15 or later
    stet prove --thorough             # proves the claims
    stet test --thorough --scripts    # runs the tests, and needs Chromium
    stet release                      # writes the site to site/dist

## How to use it

1. **Mark.** Click a line, or drag a box round a heading, a reference, a date, a page counter, a seal or a mention of an attachment. The page reads what's inside and guesses its kind, and you can correct both. *Find typed marks* does the easy ones, and leaves handwriting, blots and seals to you. *Pick a line* marks without a pointer.
2. **Divide.** Each proposed boundary comes with its reasons. Confirm a document, or rule on one gap. You can set a scan aside, file a stray sheet where it belongs, put one document under another, and write a note on any scan.
3. **Contents.** Print the list, or export it as CSV or text. What you haven't confirmed is listed as proposed. On paper, a long cell goes on to more lines.

Press `?` for the keys. Undo goes back 200 steps, until you reload, change boxes, add scans or change that box's work in another tab. What you type in one visit to a field is one step.

Your work on every box outlasts a crash of the browser, apart from the last two seconds at most. What an earlier version of the page saved still opens. Reload any tab that has that version, since its changes to Box 14 or 9 aren't seen once you've changed that box in this one.

## Bringing a box in

*Bring in a box…*, in the box menu, takes the text that a scanner has recognized: a UTF-8 file with a form feed between scans. Pictures aren't taken.

- A scan with no writing is a blank sheet, but the file's last form feed begins no scan if no writing follows. A byte-order mark and Windows line endings are ignored.
- The box opens at scan 1, unmarked. It's named after the file, without the extension. If a box has that name, it gets " (2)", or the next free number.
- Each scan is drawn as a typed sheet, with the file's lines and spacing, shrunk if it wouldn't fit. A tab, or two or more spaces, separates the *pieces* of a line, and a click marks one piece.
- For duplicates, a scan's text is its words in order, whatever the spacing and line breaks.
- A box may have 300 scans, each of 100 lines of 200 characters. Blank lines at a scan's top and foot don't count.

## Adding scans to a box

*Add scans…*, in the box menu, adds a later batch or a late sheet to the open box. It's for boxes of recognized text, so not for Boxes 14 and 9 or copies of them. It reads a file of recognized text just as *Bring in a box…* does, and asks first, since scans can't be taken out again.

- The file's scans go after the box's last, in the run and unmarked, and are numbered on from it. The page opens the first of them on the Mark screen.
- The box keeps its name and all your work. Undo's earlier steps are forgotten, in every tab that has it open.
- From then on they're scans like any others. They're there after a reload, in every tab and in the file that you save, and *Start this box over* keeps them.
- If the box ends with a confirmed document, that stays confirmed and keeps its scans, so the first new scan begins a document. That goes for one that's confirmed without your pressing Confirm too, such as a box's only scan. If the new scan belongs to it, open that scan on the Mark screen and press *Continues*.
- A file is refused for the same reasons as when it's brought in, and also if it's a saved box, or would take the box over 300 scans. The message names the file and the reason, and stays until you dismiss it. A refused file changes nothing.

## What *Find typed marks* takes

In any box:

- "No." followed only by a number, as in "No. 12/91" or "No. 12", is a reference, whether it's found or clicked. The point or the space may be missing. "Sheet No. 2" is a counter.
- A piece such as "Ref: HB/12/5/91" is a reference, though it has a date in it.
- If you mark "Your ref: MT/204/91" yourself, the reference is MT/204/91.
- A date's day may end in st, nd, rd or th.
- A mention is found if its first word is "Enc." or "Encl."

In recognized text, *Find typed marks* also keeps to these rules:

- A piece is a counter only if it can be read as one, and either:
  - it begins with "Page", "Sheet" or "p.", in capitals or not, or is a whole number between dashes, such as "- 2 -", wherever it stands; or
  - it has the form "2", "(2)", "2/3" or "2 of 3", and is the only piece on the scan's first or last written line.
- It takes only the first date on a scan, and only the first reference, passing over any piece that begins with the words "Your ref", or with "Your reference" if it has a number. If that first one has a "?" in it, or you've marked it as something else, no later one is taken in its place.
- Of the other pieces in a scan's first ten written lines, the heading is the last that's in capitals and has a word of four or more letters. A piece that's passed over doesn't become the heading.

The text can't always settle what a figure is, so the rules have limits. You can mark any piece by hand as any kind, and marks that are already made stay, even if they wouldn't be found now.

- A page number is missed if it has no label and shares its line, as beside a running title, or if it has another form, such as "2.", "2 / 3" or "(Page 2)".
- A total such as "40", or a reference such as "12/91", is taken for a counter if it's alone on the first or last line. So is a piece such as "p. 12" in an index, wherever it stands.
- A date is only found as a piece of up to three words, so not in a sentence or in "Date: 9 May 1991". The first that's found may be from a table's row, as on a continuation sheet. Likewise, a "No. 5" in a table may be the first reference.
- A clause number such as "2.1.10", or a time such as "10:05:30", may be taken for the date, and "Tel. No. 555-0142" for the reference, which can make two letters one.
- "Ref: 4471" isn't found, nor is a labeled reference of over three words, such as "Our ref: HB/91/7 (2)". One whose label is spelled "Reference" is missed, or becomes the date or the heading.
- A tab after "Our ref:" or "Enc." parts it from what follows, so the reference or the enclosure is lost.
- A signature or a date in capitals may become the heading.

## Which document a mention means

A mention that has a document's marked reference attaches it from anywhere later in the box. One that has its name, such as "Annex A", only attaches a document that follows straight on, or follows the other attachments. Your own choice overrules both.

- A mention or a heading *gives a reference* when it has a number after "No.", or a word that has a digit and a "/" or "-" and isn't a date. Any other whole number, such as the 12 of "12 April", is no reference.
- A mention that gives a reference never matches a document that has only other references, counting its heading's and its marked one. If you attach that document by hand, "No attachment matches…" stays. A document that has none can still match by name.

Words can't always settle which document is meant, so the rule has limits:

- "Enc. Invoice 4471" and "Enc. Order 12/4/91" give no reference, so either takes any invoice or order that follows straight on. The first doesn't find No. 4471 further off. After "No.", any word with a digit counts, even one like a date.
- Any word of the right form counts, so "Enc. 3-page survey" doesn't match a survey that has a reference. Nor does "Enc. Annex to order 12/91" match an annex that has only its own.
- A marked reference has to be given whole, apart from a name before its "No.". So "87/114" doesn't match FIN 87/114, nor "HB/91/7" HB/91/7 (2). But only spaces divide a mention's words, so "HB/91/7 (2)" does match HB/91/7, and "Invoice:17/91" doesn't match 17/91.
- A heading's reference doesn't attach its document from further off.
- A heading of three or more words that begins like "Annex" or "Schedule" is named by its first two, unless the second is "of". So "Enc. Schedule for dredging" takes SCHEDULE FOR NIGHT WATCHMEN.
- One document answers a whole line, so "Enc. Annex A and Annex B" doesn't report that one of them is missing.
- "Enc. Annexes A and B", or a name in curly quotes, matches nothing, and attaching the documents by hand doesn't answer it.

## Handing it on

*Save to a file* downloads the open box, built in or not, as one file: its name, its scans and all your work, but not Undo's steps. *Bring in a box…* takes that file too, in any browser. It always adds a new box, under the saved name, numbered as above.

*Remove this box…* is for boxes that were brought in. It asks first, and Undo can't bring the box back. Every tab that had it open goes to Box 14.

A file is refused if it isn't UTF-8 text, has no writing, is over a limit, or is a saved box that's damaged or cut short, or if the browser has no room. The message names the file and the reason, and stays until you dismiss it. A refused file changes nothing, and nothing that you do to one box changes another.

## A choice that no longer holds

A choice of *Under …* or *On its own* is made on a document's first scan. It has *lapsed* when that scan is in the run, and its document isn't where you chose, as when an earlier scan comes to begin the document, or the other document is set aside. It hasn't lapsed if the document is there anyway, or if the two have become one. A document that has only filed scans left has none in the run, so its choice is never pointed out.

The page doesn't guess whether you still want it. Each lapsed choice is a finding of the document that now has the scan, confirmed or not, on the screens, in the list and in both exports. On the Mark and Divide screens you can answer it:

- *Apply it* makes it the choice for the whole document. It's offered only if the document can go there, so not under a later document or a scan on the pile.
- *Drop it* forgets that choice.
- Picking anything in the document's attachment menu answers all of its lapsed choices. It also replaces any that would lapse because of it.

While an *Under …* choice in a document has lapsed, its menu doesn't tick *On its own*. Each answer is one step of Undo. Until you answer, the choice holds again if its scan begins a document again, or the other document comes back.

## Other limits

REVIEWS.md has an input for each of these.

- A document can be *Confirmed* though you never confirmed it, as can both halves of a report that came in two batches. *Continues* makes them one.
- "ORDER No. 12/91" and "No. 12/91" are different references, as are "My ref: HB/91/7" and "Ref: HB/91/7". That can split a document, and report sheets absent from both parts.
- Of two counters on a scan the later counts, so a "- 2 -" at the foot overrules "Page 2 of 3", and can hide that sheet 3 is absent.
- A sheet that's scanned again, or two late sheets of one report, can make a document of their own, whose absent sheets are counted though they're in the box. Two such sheets aren't suggested for their report.
- A first sheet that's added late and filed doesn't replace its document's title or date.
- Words whose accents are encoded differently count as different, for duplicates and for mentions.
- A double click on a mark's × removes the next mark too.

## The rules that it keeps

Each rule below is proved, for any scans, marks and decisions, apart from what it calls *only tested*. A proof says nothing of a step that stops with an error, and none reaches these:

- **What a mark is read as.** The rules go by the counter and the reference as the page read them. That it reads them rightly, and which of several marks counts, are only tested.
- **The screens and the buttons.** What's drawn and downloaded, and that each button or menu does its job on the right scan, document or box, are only tested. So is that the whole list fits across upright A4, however long a cell is. Where it breaks between sheets of paper isn't tested.
- **The browser's storage.** That your scans and work are there after a reload or a crash and in other tabs, that one box never changes another, and that a refused file changes nothing, are only tested. So is Undo.
- **The proposals.** Where the marks suggest that a document begins, and what they suggest it's attached to, are only tested.

### Documents and the list

- **Every scan is in exactly one document or on the unplaced pile.** It's named once in the list's Scans column, and a folder has each of its scans once. Both exports give each row's scans and status. Titles, references, dates, notes and totals are only tested.
- **The pile has the scans that you set aside, and no others.** Moving one scan never puts another on the pile, or takes one off.
- **A scan that you file is in the document that you chose.** Which part keeps it if that document is later divided is only tested.

### Confirming

- **Later marks never move a confirmed boundary.** Once you've ruled that a document begins or continues at a scan, it does. No mark, note or move of a scan changes that ruling.
- **A confirmed document stays confirmed, with the same scans, whatever is marked later.** The list says *Confirmed* of just those documents. Their titles and attachments can still change.
- **Confirming a document fixes its boundaries just as you see them,** whichever scans you then set aside, file or return. That it moves no other proposed boundary is only tested.
- **A reopened document is no longer confirmed.** Neither confirming nor reopening disturbs another confirmed document. When *Reopen* is offered, and which boundaries it frees, are only tested.

### Duplicate and absent sheets

- **Two scans are called duplicates only when their counter, reference and text all match.** The counter and the reference have to be marked on both. Gathering a scan's text is only tested.
- **A sheet is reported absent only if the document's counters call for it, and none of its scans has that number.** It's reported once, and has a space in the folder. The wording is only tested.
- **If every scan in a document is blank or has a counter, no absent sheet is overlooked.** Otherwise one can be, since a scan that has writing but no counter may be taken for it. How many are then reported is only tested.

### Attachments

- **An attachment comes after what it's attached to,** in the box and in the list, and is numbered under it. No two documents share a number.
- **A mention that gives a reference neither attaches, nor is answered by, a document that has only other references.** Only tested: reading the references and telling whether they're the same, gathering a document's mentions and attachments, and that the right document is found.
- **Attaching or detaching a document by hand overrules the marks,** as long as it begins at the same scan. That your choice stays with it when that scan leaves the run or returns is only tested.
- **A choice that you made by hand is in effect or pointed out,** while its scan is in the run. Only tested: that no other is pointed out, how the finding is worded and listed, and which document is meant once the scan that you attached to is filed elsewhere.
- **No mark, note or ruling changes such a choice, and moving another scan doesn't lose it.** It may pass to a first scan that returns, or come to name another scan of the same document. One that only attached a document to a part of itself may give way to the choice on a scan that leaves.
- ***Apply it* and *Drop it* change no mark, ruling or scan's place,** and no other choice but the one that *Apply it* replaces. Confirmed documents keep their scans. Only tested: that proposed ones do too, when *Apply it* is offered, and which lapsed choices the attachment menu answers.

### Finding typed marks

- **In recognized text, it never makes a counter of a figure such as "3.", "18.75" or "12,400", or of a bare number that shares its line.** Dividing a line into pieces, that real counters are found, and all else about what it takes, are only tested.
- **It never removes, changes or supersedes a mark that's already there,** and doing it again at once adds none.

### Files and boxes

- **Every word that you bring in is on the scan that it came from, once and in order.** Evening out line endings, odd spaces and byte-order marks beforehand, and where on the sheet each word goes, are only tested.
- **The check of the limits refuses just the text that's over one, or has no writing.** Only tested: measuring a line, that every file goes through this check, and that nothing else refuses a good file.
- **A saved box reads back with the same name, scans, marks, notes and decisions,** if it passes the check that the page makes of any saved box. That every box that you save passes, that a damaged file is refused, and that the copy behaves the same, are only tested.
- **Added scans go after the box's last, in the run, with no marks or notes.** The file is read as if it were brought in. The box keeps its name, and every earlier scan keeps its number, words, marks, note and decisions. A box that passed the check of a saved box still does.
- **Scans that would take a box over 300 are refused,** and the box stays as it was. That a saved box can't be added is only tested.
- **A confirmed document stays confirmed, with the same scans, when more are added,** whatever is then marked. This assumes that your decisions name only scans that the box has, which is only tested. So is that an unconfirmed last document can take in the new scans.
- **A new box gets the name that was asked for if that's free, and otherwise one that is.** Finding out which names are taken, and which number it gets, are only tested.
- **A box is only removed, or has scans added, after you've answered yes.**

The compiler also checks that no handler rules on a gap, moves a scan, or makes or drops a choice except through deciding.stet. Undo and *Start this box over* replace the work as a whole, so they can take a ruling back. Adding scans rules on one gap, the one after a confirmed last document.

Anything else is only tested. The page tests divide both boxes and compare the results with answers worked out by hand, rules/clerk.tests takes random steps on a small box, and test/crash.mjs kills Chromium in the middle of the work.

## Where the brief was silent

- A scan's *text* is all that's written or stamped on it, so a copy with a note in its margin isn't a duplicate. A duplicate stays in its document, and is noted.
- Only the clerk puts a scan on the unplaced pile. A boundary that she has confirmed outlasts the scan that it stood before.
- A filed scan stays in its document when the others are set aside or filed elsewhere. If only filed scans are left, they keep the document's place in the list, and it counts as confirmed, since no mark can change it. They rejoin the scan that left last when it's returned to the run.
- A scan that's returned to the run goes into a confirmed document only if it lies between that one's boundaries. So a document isn't shown as confirmed while the marks could still decide whether a returning scan joins it.
- A document's filed scans, and the attachments that she has chosen by hand, go with its first scan, so the first part keeps them if it's divided. They stay with the document when that scan leaves the run or returns.
- But if the next scan has a choice of its own, that one holds while the first scan is away, and each keeps its own when it returns. A choice that only attached that scan to the rest of its document gives way to one for the whole.
- A choice on a scan that she takes out of the run is forgotten if that scan returns to the middle or the end of a document.
- *Confirmed* means that no mark can change the document's scans, whether or not she pressed Confirm. So a single scan between two confirmed documents is confirmed too. Where a confirmed document has no *Reopen*, a line in its place says why.
- *Join*, which only a proposed document has, and *Continues* are her own rulings, and don't ask first. They take back a boundary that's shared with a confirmed document, which may go back to proposed.
- Confirming a document fixes its boundaries. Its title, its findings and what it's attached to still follow the marks, unless she chooses the attachment herself.
- A scan with nothing written or stamped on it never stands for a sheet, and stays in its document until she moves it. Any other scan in the run that has no counter is taken for one of the sheets between the counted scans on either side. A filed scan with no counter doesn't stand for an absent sheet, since nothing says which sheet it is.
- Marking the same words again keeps her corrections, unless she has picked a tool of another kind.
- If a scan has two headings, references, dates or counters, the later mark that can be read counts.
- A reference is put in capitals, and loses its label and the punctuation round it. It keeps every sign inside it, and a bracket at either end whose partner is inside it, as in SV/91/3(A) or (A)91/3.
- Dates have the day first, except in 1987-03-12. A year of two digits is from 1930 to 2029.
- In recognized text, a *character* is a letter with its accents, however it's encoded, and spaces at the end of a line count. Any Unicode space is a space, and a lone carriage return ends a line. A file with a zero byte isn't text.
- Tab stops are eight columns apart, unless that would make a sheet over 400 columns wide, when a tab is drawn as two spaces. A wide character, as in Chinese, takes two columns. Within a piece, Hebrew and Arabic words run from right to left.
- A *word of four letters* has four capitals in a row, so an alphabet with no capitals has no heading found. A date, a counter or a reference that has a "?" in it is left for the clerk, as a blotted one is.
- Recognized sheets are drawn straight and clean, and their thumbnails have a stroke for each piece.
- A saved box is downloaded as NAME.box. It's known by what's in it, so it can be renamed, and its checksum refuses any edit. A copy of a built-in box keeps its subject and the Waterworks' name on its list, and starts over as the original does. A saved "harbour (2)" whose name is taken becomes "harbour (2) (2)".
- If two tabs bring in boxes of one name at the same instant, both are kept, and they may share the name.
- If two tabs add scans to one box, both batches are kept, in the order that you said yes, unless the second no longer fits. Tabs take turns by the browser's lock, which needs HTTPS or localhost. Without it, one of two batches that are added at the same instant may be lost.
- Another tab that has the box open stays at its scan and screen when scans are added. *Start this box over* also clears the boundary after what was a confirmed last document.

## The code

| In site/src | What's there |
|-|-|
| rules/ | The rules and their claims, with no page in them. survey.stet puts them together, confirmed.stet says what *Confirmed* promises, and clues.stet has the weights behind a proposal |
| paper/ | Where each word is on a scan, and what a drawn box takes. typesetter.stet sets out recognized text |
| boxes/ | The made-up records, as scripts that paper/typist.stet describes, and the two kinds of file that can be brought in |
| state.stet, marking.stet, deciding.stet, commands.stet | What's open and saved, and the changes that the clerk can make |
| shelf.stet, handing.stet | The boxes that have been brought in, and bringing in, adding to, saving and removing one |
| views/ | What's drawn, each with its styles and its page tests |

It uses Stet's look, panes, zoomable, data_table, diff_view, undo, icons, tabs, menus, dialog, toasts, tooltips, shortcuts and the file button of uploads, whose queue is for a server. Two parts that might have fitted were left out. extra/sortable reorders rows, and the order of the scans is evidence that mustn't change. extra/tree_view lists an attachment under its parent, where the folders have to stay in the order of the box, and the contents list needs columns.
