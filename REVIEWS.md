# Reviews

## 9 January 2027, at b061e82

I read the rules, the claims and the views, and drove the built page in Chromium. I tried the ticket's cases 1 to 5, ordinary office text that resembles a mark, damaged and doubled files, two tabs adding at once, a browser restart, keys pressed in dialogs and menus, both exports, and printing to PDF. Four boxes of 300 ordinary scans stayed quick, with no step over about 2 s. In 480 random steps on the page, with added scans and reloads among them, every scan was listed once, and no mark or added scan changed a confirmed document. No stored work was lost, apart from the plain-HTTP case at the end.

Below, `⏎` is a new line and `␌` a form feed. Unless it says otherwise, bring the text in, press *Find typed marks on every scan*, and read the contents list.

### Bugs, worst first

1. **The printed list can lose every note and status, and some scans, without warning.**
   - Input: a report scanned on both sides. That's `ORDER⏎No. 12/91    12 June 1991␌`, then 40 sheets `Ref: SV/91/3⏎Page N of 41␌␌`, and then `INVOICE⏎No. 17/91`. The report's first sheet begins `SURVEY REPORT⏎Ref: SV/91/3    9 May 1991`. Find the marks, set the 40 blank backs aside, as the page suggests, and write "Torn corner" on scan 2. Print on upright A4.
   - Right: the paper has the whole list. README.md says that it names every scan once, and lists what isn't confirmed as proposed.
   - Seen: the report's Scans cell runs off the paper after "66,", so scans 68, 70, … 80 are nowhere. The Status and Notes columns are missing from every row, and with them "Sheet 41 is absent." and her note. With 30 sheets the Notes column is lost, and with 24 it all fits.

2. **A number in a mention attaches an unrelated document, and hides that the enclosure is missing.**
   - Input: `LETTER⏎Ref: HB/91/7⏎Enc. Survey of 12 April 1991␌INVOICE⏎No. 17/91␌ORDER⏎No. 12`
   - Right: three documents that stand alone, and "No attachment matches…" on the letter. README.md attaches from afar only when a mention gives a reference, and this one gives a date.
   - Seen: the order is 1.1, under the letter, and there's no finding, even after *Confirm all*. `Encl. 2 copies of the survey` takes an order `No. 2` in the same way.

3. **A reference with brackets is garbled in the list and both exports, and she can't correct it.**
   - Input: `NOTICE⏎Ref: SV/91/3(a)`
   - Right: SV/91/3(A), since a reference should lose only its label.
   - Seen: `SV/91/3(A`, also after typing `SV/91/3(a)` into the mark. `Ref: HB/91/7 (2)` is listed as `HB/91/7 2`, and `Ref: HB:91/7` as `HB 91/7`.

4. **A telephone number is taken for the reference, and two letters become one.**
   - Input: `Tel. No. 555-0142⏎Our ref: HB/91/7⏎DREDGING␌Tel. No. 555-0142⏎Our ref: HB/91/8⏎PILOTAGE`
   - Right: two documents, HB/91/7 and HB/91/8. Each says what its reference is, and a letterhead's telephone number isn't one.
   - Seen: one document, DREDGING, of scans 1–2, with the reference `TEL NO 555-0142` and no finding. PILOTAGE isn't in the list.

5. **A reference whose label is spelled out is missed, or becomes the date or the title.**
   - Input: `NOTICE⏎Our reference: HB/12/5/91⏎9 June 1991`
   - Right: HB/12/5/91, of 9 Jun 1991. README.md says that such a piece is a reference, though it has a date in it.
   - Seen: no reference, and the date 12 May 1991. `Reference: SV/91/3` isn't found, and `MEMO⏎REFERENCE: SV/91/4` is titled "REFERENCE: SV/91/4".

6. **A first sheet that's added late and filed doesn't give its document its title or date.**
   - Input: bring in `Ref: SV/91/3⏎FINDINGS⏎2 April 1991    Oak piles⏎Page 2 of 2␌INVOICE⏎No. 17/91`. Add `SURVEY REPORT⏎Ref: SV/91/3     9 May 1991⏎Page 1 of 2`, find the marks, and press *File it here*.
   - Right: SURVEY REPORT, 9 May 1991, as when the same sheets are scanned in order. The ticket says that added scans are like any others, and the folder does put this one first.
   - Seen: FINDINGS, 2 Apr 1991, from sheet 2's subheading and table.

7. **Curly quotes stop a mention from matching.**
   - Input: `LETTER⏎Ref: HB/91/7⏎Enc. “Statement of account”␌STATEMENT OF ACCOUNT⏎Ref: NT/88`
   - Right: the statement is 1.1, as it is with straight quotes.
   - Seen: it's document 2, and the letter has "No attachment matches…".

### For the owner to decide

These may be deliberate, and README.md names most of them, but each can hurt a clerk.

- **A blank back hides an absent sheet.** `REPORT⏎Ref: SV/91/3⏎Page 1 of 3␌␌Ref: SV/91/3⏎Page 3 of 3` has no finding, since the blank scan is taken for sheet 2. Should a scan with no writing count as a sheet?
- **A split report stays apart, and is called Confirmed, though she never confirmed it.** Bring in the first two scans of the ticket's first.txt, find the marks, and confirm only the order. Add the third scan, and find its marks. The report is two Confirmed documents that lack six sheets between them. README.md says to press *Join* or *Continues*, but *Join* isn't offered there. After a box of one scan it goes the same way: the new scan's boundary says "Yes, as you confirmed.", and the list is stamped "Divided".
- **Two late sheets of one report aren't suggested for it.** Add sheets 3 and 4 in one file, to a box in which an invoice follows sheets 1 and 2. They make a document of their own, neither "may be an absent sheet", and the totals have four absent sheets where none is.
- **Figures still become wrong marks.** A total of `40` on an invoice's last line gives "Sheets 1–39 are absent." A `No. 5` in a table is listed in place of a later `Ref: HB/91/2`. README.md doesn't name these three: the clause number `2.1.10` dates a contract 2 Jan 2010, and the time `10:05:30` dates a fax 10 May 1930, each in place of the real date after it, and `Ref: 4471` isn't found.
- **On plain HTTP, one of two batches added at the same instant is lost,** though both tabs say "Added scan 3". Both were kept when they came 200 ms apart, or on localhost.

## 9 January 2027, a second look, at e7fa60a

The code is as it was for the review above, so its findings stand and aren't repeated. I read the rules and the views, and drove the released site in Chromium. I tried some 55 short boxes, mostly on mentions, headings and labels, and also double clicks, a killed browser and a full one. These held up: a tab that was frozen, or left and gone back to, while another worked; a box removed while another tab compared its scans; odd file names, saved and brought in again; a note with a formula, quotes and line breaks in both exports; and printing in dark mode, and of 300 rows. A full browser warns that work isn't saved. The slowest thing was typing a note, at about 0.35 s a key, in 300 letters that each lack three enclosures.

`⏎`, `␌` and the steps are as above, and `⇥` is a tab.

### Bugs, worst first

1. **A mention that gives a reference attaches documents that have other references, and hides that the enclosure is missing.**
   - Input: `LETTER⏎Ref: HB/91/7⏎Enc. Invoice No. 17/91␌INVOICE⏎No. 18/91␌INVOICE⏎No. 19/91`
   - Right: three documents that stand alone, and "No attachment matches…" on the letter. README.md says that a mention that gives a reference attaches *that* document, and 17/91 isn't in the box.
   - Seen: 18/91 is 1.1 and 19/91 is 1.2, with no finding, even after *Confirm all*. If 17/91 comes after them, all three are attached.

2. **An annex or a schedule is taken for a different one, which hides that the right one is missing.**
   - Input: `LETTER⏎Ref: HB/91/7⏎Enc. Annex No. 2␌ANNEX NO. 1⏎Soundings`
   - Right: the annex stands alone, and the letter has "No attachment matches…", as when it mentions Annex B and only Annex A is there.
   - Seen: ANNEX NO. 1 is 1.1, with no finding. In the same way, `Enc. Schedule for dredging` takes `SCHEDULE FOR NIGHT WATCHMEN`, and `Enc. Annex to order 12/91` takes `ANNEX TO CONTRACT 5/88`.

3. **A missing enclosure isn't reported if its line also names one that's there.**
   - Input: `LETTER⏎Ref: HB/91/7⏎Enc. Annex A and Annex B␌ANNEX A⏎Soundings`
   - Right: a finding that Annex B is missing, as there is when each has its own "Enc." line.
   - Seen: no finding, so the list shows the letter as complete. `Enc. Order 12/91 and invoice 17/91`, with only the order, goes the same way.

4. **A heading with its number splits a whole document in two, and both of its sheets are reported absent.**
   - Input: `ORDER No. 12/91⏎12 June 1991⏎Page 1 of 2␌No. 12/91⏎Page 2 of 2`
   - Right: one document, 12/91, with nothing absent. Both sheets have that number, and the counter follows on.
   - Seen: two Untitled documents, `ORDER NO 12/91` with "Sheet 2 is absent." and `12/91` with "Sheet 1 is absent." Neither is offered the other's scan. `My ref: HB/91/7` and then `Ref: HB/91/7` split in the same way, and `Enc. Copy of 12/91` doesn't find such an order.

5. **A browser crash silently loses the latest work on Box 14.**
   - Input: in a new browser, write a note on each of Box 14's first ten scans, 3 s apart. Bring in a box, and write a note on that. A second later, kill the browser, and open the page again.
   - Right: all eleven notes, since the page says that her work is saved. They're all there after an ordinary quit.
   - Seen: only the notes on scans 1 and 2 are left in Box 14, though the later one on the other box is kept. Another run lost seven of eleven.

6. **A double click on a mark's × removes the next mark too.**
   - Input: the ticket's first.txt. Find the marks, open scan 2, and double-click the × of the heading.
   - Right: only the heading goes. A double click on the scan marks once, and one on *Reopen*, *Join* or *Set aside* acts once.
   - Seen: the reference goes as well, without a word. The list still has SV/91/3, from scan 3, so the loss is easy to miss.

7. **The same words count as different if their accents are encoded differently.**
   - Input: `Ref: SV/91/3⏎Dvořák⏎Page 2 of 2` on two scans, the second with combining accents (`r` U+030C, `a` U+0301), as another scanner may write them.
   - Right: "Scan 2 duplicates scan 1." README.md says that a scan's text is its words, and that a character is a letter with its accents, however it's encoded.
   - Seen: "Scans 1 and 2 have the same sheet number, but different text." Likewise, `Enc. Řád přístavu` doesn't match that heading in the other encoding.

### For the owner to decide

- **A second counter on a sheet hides an absent one.** `REPORT⏎Ref: SV/91/3    Page 1 of 3⏎- 1 -␌Ref: SV/91/3    Page 2 of 3⏎- 2 -` has no finding, since the later mark counts and has no total. By the same rule, a sentence whose last line is `page 40.` overrules "Page 1 of 2" above it, and a whole document is said to lack sheets 1 and 3–39. Should a counter that has a total win?
- **A tab after a label parts it from its value,** though letters are often typed so. `Our ref:⇥HB/91/7⏎Dear Sir␌Our ref:⇥HB/91/8⏎Dear Madam` is one document with no reference. `Enc.⇥Annex A` attaches nothing, and the list says "No attachment matches “Enc.”." README.md's limits name neither.
- **A signature or a date in capitals becomes the title,** since the last such piece in ten lines is taken. A short SURVEY REPORT that's signed `HARBOUR MASTER` is listed as that, and a NOTICE of `JUNE 12, 1991` has that for its title, and no date.
- **Attaching by hand doesn't answer a mention.** `Enc. Annexes A and B` matches neither ANNEX A nor ANNEX B. Once she has put both under the letter, the list still says "No attachment matches…", right above them.
- **A sheet that's scanned again adds absent sheets that are in the box.** In the ticket's case 4, the duplicate also has "Sheets 1–2 are absent." and "Sheet 4 is absent.", and the totals say 3, though the report is whole.
