# Dividing the Scanned Box

A records office has scanned its boxes as unbroken runs of pages. On this page a clerk marks what she sees on each scan, and the run divides itself into documents, with their attachments and their absent and repeated sheets. There are two boxes of made-up records, and no server: the work is saved in the browser.

It's written in Stet, whose pages are experimental. It has only been tried in Chromium.

    stet run --watch                  # serves it at http://127.0.0.1:8080, and needs Node 22.15 or later
    stet prove --thorough             # proves the claims
    stet test --thorough --scripts    # runs the tests
    stet release                      # writes the site to site/dist

## How to use it

1. **Mark.** Click a line, or drag a box round a heading, a reference, a date, a page counter, a seal or a mention of an attachment. The page reads what's inside and guesses its kind, and you can correct both. *Find typed marks* does the easy ones, and leaves handwriting, blots and seals to you. *Pick a line* marks without a pointer.
2. **Divide.** Each proposed boundary comes with its reasons. Confirm a document, or rule on one gap. You can set a scan aside, file a stray sheet where it belongs, put one document under another, and write a note on any scan.
3. **Contents.** Print the list, or export it as CSV or text. What you haven't confirmed is listed as proposed.

Press `?` for the keys. Undo goes back 200 steps, until you reload, change boxes or change the work in another tab.

## The rules that it keeps

These are proved, for any scans, marks and decisions.

- **Every scan is in exactly one document or on the unplaced pile.** A scan that you set aside is on the pile, and one that you leave in the run never is. Putting the contents list in order drops no document and no unplaced scan.
- **Later marks never move a confirmed boundary.** No document reaches across a confirmed boundary, and none is divided where you've confirmed that it continues. Ruling on a gap takes effect, and no edit to a mark or a note changes a ruling. That *Confirm document* and *Reopen* choose the right gaps is only tested.
- **Two scans are called duplicates only when their counter, reference and text all match.** A counter or a reference that isn't marked matches nothing. Reading them from the marks is only tested.
- **Given a document's counters, no sheet that's there is reported absent,** and nor is one that no counter speaks of. If every scan in it has a counter, no absent sheet is overlooked. Gathering the counters, and allowing for scans that have none, are only tested.
- **An attachment comes after what it's attached to,** so no document is ever under itself.

The rest is only tested: which boundaries and attachments are proposed, which words a box takes, the wording of the list and its exports, saving, Undo, and all that's drawn. The page tests divide both boxes and compare the results with answers worked out by hand.

## Where the brief was silent

- A scan's *text* is all that's written or stamped on it, so a copy with a note in its margin isn't a duplicate. A duplicate stays in its document, and is noted.
- Only the clerk puts a scan on the unplaced pile. A boundary that she has confirmed outlasts the scan that it stood before.
- Confirming a document fixes its boundaries. Its title, its findings and what it's attached to still follow the marks, unless she chooses the attachment herself.
- A mention that gives a reference attaches that document from anywhere later in the box. One that gives a name, such as "Annex A", only attaches a document that follows straight on, or follows the other attachments.
- A scan with no counter is taken for one of the sheets between the counted scans on either side.
- If a scan has two headings, references, dates or counters, the later mark that can be read counts.
- Dates have the day first, except in 1987-03-12. A year of two digits is from 1930 to 2029.

## The code

| In site/src | What's there |
|-|-|
| rules/ | The rules and their claims, with no page in them. survey.stet puts them together, and clues.stet has the weights behind a proposal |
| paper/ | Where each word is on a scan, and what a drawn box takes |
| boxes/ | The made-up records, as scripts that paper/typist.stet describes |
| state.stet, marking.stet, deciding.stet, commands.stet | What's open and saved, and the changes that the clerk can make |
| views/ | What's drawn, each with its styles and its page tests |

It uses Stet's look, panes, zoomable, data_table, diff_view, undo, icons, tabs, menus, dialog, toasts, tooltips and shortcuts. Two parts that might have fitted were left out. extra/sortable reorders rows, and the order of the scans is evidence that mustn't change. extra/tree_view lists an attachment under its parent, where the folders have to stay in the order of the box, and the contents list needs columns.
