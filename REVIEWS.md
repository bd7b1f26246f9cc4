# Reviews

## 9 January 2027, at b061e82

I read the rules, the claims and the views, and drove the built page in Chromium. I tried the ticket's cases 1 to 5, ordinary office text that resembles a mark, damaged and doubled files, two tabs adding at once, a browser restart, keys pressed in dialogs and menus, both exports, and printing to PDF. Four boxes of 300 ordinary scans stayed quick, with no step over about 2 s. In 480 random steps on the page, with added scans and reloads among them, every scan was listed once, and no mark or added scan changed a confirmed document. No stored work was lost, apart from the plain-HTTP case at the end.

Below, `⏎` is a new line and `␌` a form feed. Unless it says otherwise, bring the text in, press *Find typed marks on every scan*, and read the contents list.

### Bugs, worst first

1. **The printed list can lose every note and status, and some scans, without warning.**
   - Input: a report scanned on both sides. That's `ORDER⏎No. 12/91    12 June 1991␌`, then 40 sheets `Ref: SV/91/3⏎Page N of 41␌␌`, and then `INVOICE⏎No. 17/91`. The report's first sheet begins `SURVEY REPORT⏎Ref: SV/91/3    9 May 1991`. Find the marks, set the 40 blank backs aside, as the page suggests, and write "Torn corner" on scan 2. Print on upright A4.
   - Right: the paper has the whole list. README.md says that it names every scan once, and lists what isn't confirmed as proposed.
   - Seen: the report's Scans cell runs off the paper after "66,", so scans 68, 70, … 80 are nowhere. The Status and Notes columns are missing from every row, and with them "Sheet 41 is absent." and her note. With 30 sheets the Notes column is lost, and with 24 it all fits.

2. **A number in a mention attaches an unrelated document, and hides that the enclosure is missing.**
   - Input: `LETTER⏎Ref: HB/91/7⏎Enc. Survey of 12 April 1991␌INVOICE⏎No. 17/91␌ORDER⏎No. 12`
   - Right: three documents that stand alone, and "No attachment matches…" on the letter. README.md attaches from afar only when a mention gives a reference, and this one gives a date.
   - Seen: the order is 1.1, under the letter, and there's no finding, even after *Confirm all*. `Encl. 2 copies of the survey` takes an order `No. 2` in the same way.

3. **A reference with brackets is garbled in the list and both exports, and she can't correct it.**
   - Input: `NOTICE⏎Ref: SV/91/3(a)`
   - Right: SV/91/3(A), since a reference should lose only its label.
   - Seen: `SV/91/3(A`, also after typing `SV/91/3(a)` into the mark. `Ref: HB/91/7 (2)` is listed as `HB/91/7 2`, and `Ref: HB:91/7` as `HB 91/7`.

4. **A telephone number is taken for the reference, and two letters become one.**
   - Input: `Tel. No. 555-0142⏎Our ref: HB/91/7⏎DREDGING␌Tel. No. 555-0142⏎Our ref: HB/91/8⏎PILOTAGE`
   - Right: two documents, HB/91/7 and HB/91/8. Each says what its reference is, and a letterhead's telephone number isn't one.
   - Seen: one document, DREDGING, of scans 1–2, with the reference `TEL NO 555-0142` and no finding. PILOTAGE isn't in the list.

5. **A reference whose label is spelled out is missed, or becomes the date or the title.**
   - Input: `NOTICE⏎Our reference: HB/12/5/91⏎9 June 1991`
   - Right: HB/12/5/91, of 9 Jun 1991. README.md says that such a piece is a reference, though it has a date in it.
   - Seen: no reference, and the date 12 May 1991. `Reference: SV/91/3` isn't found, and `MEMO⏎REFERENCE: SV/91/4` is titled "REFERENCE: SV/91/4".

6. **A first sheet that's added late and filed doesn't give its document its title or date.**
   - Input: bring in `Ref: SV/91/3⏎FINDINGS⏎2 April 1991    Oak piles⏎Page 2 of 2␌INVOICE⏎No. 17/91`. Add `SURVEY REPORT⏎Ref: SV/91/3     9 May 1991⏎Page 1 of 2`, find the marks, and press *File it here*.
   - Right: SURVEY REPORT, 9 May 1991, as when the same sheets are scanned in order. The ticket says that added scans are like any others, and the folder does put this one first.
   - Seen: FINDINGS, 2 Apr 1991, from sheet 2's subheading and table.

7. **Curly quotes stop a mention from matching.**
   - Input: `LETTER⏎Ref: HB/91/7⏎Enc. “Statement of account”␌STATEMENT OF ACCOUNT⏎Ref: NT/88`
   - Right: the statement is 1.1, as it is with straight quotes.
   - Seen: it's document 2, and the letter has "No attachment matches…".

### For the owner to decide

These may be deliberate, and README.md names most of them, but each can hurt a clerk.

- **A blank back hides an absent sheet.** `REPORT⏎Ref: SV/91/3⏎Page 1 of 3␌␌Ref: SV/91/3⏎Page 3 of 3` has no finding, since the blank scan is taken for sheet 2. Should a scan with no writing count as a sheet?
- **A split report stays apart, and is called Confirmed, though she never confirmed it.** Bring in the first two scans of the ticket's first.txt, find the marks, and confirm only the order. Add the third scan, and find its marks. The report is two Confirmed documents that lack six sheets between them. README.md says to press *Join* or *Continues*, but *Join* isn't offered there. After a box of one scan it goes the same way: the new scan's boundary says "Yes, as you confirmed.", and the list is stamped "Divided".
- **Two late sheets of one report aren't suggested for it.** Add sheets 3 and 4 in one file, to a box in which an invoice follows sheets 1 and 2. They make a document of their own, neither "may be an absent sheet", and the totals have four absent sheets where none is.
- **Figures still become wrong marks.** A total of `40` on an invoice's last line gives "Sheets 1–39 are absent." A `No. 5` in a table is listed in place of a later `Ref: HB/91/2`. README.md doesn't name these three: the clause number `2.1.10` dates a contract 2 Jan 2010, and the time `10:05:30` dates a fax 10 May 1930, each in place of the real date after it, and `Ref: 4471` isn't found.
- **On plain HTTP, one of two batches added at the same instant is lost,** though both tabs say "Added scan 3". Both were kept when they came 200 ms apart, or on localhost.
