// Saving a box to a file, and bringing that in again. The rest of handing.stet is tested in
// bringing_in.tests, adding_scans.tests and removing.tests.
import test_tabs { BrowserTab, css, open_tab }
import ./helpers {
  attach, box_14, box_name, bring_in, choose, folders, last_download, open_marked, open_text, pile,
  refusal, rows, saved_file, start_over,
}
import ./samples { harbour }

with test_tabs

fn csv_file(tab: BrowserTab) -> List<u8> {
  for button in ["Contents", "Export CSV"] { tab.click(button) }
  last_download(tab)
}

test "a box that's half done is handed to another browser, if all of its file arrives" {
  set_time_limit(120s)
  hers = open_text(harbour, name: "harbour.txt")
  for button in ["Open scan 5", "Set aside", "Open scan 2", "Confirm document 1.1"] {
    hers.click(button)
  }

  hers.type("Note", "Asked the pilot")
  file = saved_file(hers)
  expect hers.downloads()[0].name == "harbour.box"

  his = open_tab("/", browser: "colleague")
  expect refusal(his, "half.box", file[..file.size / 2])
    == "“half.box” wasn't brought in. It's a saved box that's damaged or cut short."
  bring_in(his, "renamed.box", file)
  handed = rows(his)
  expect box_name(his) == "harbour"
    and his.is_disabled("Undo")
    and handed == [
      "1 DREDGING OF THE NORTH BASIN HB/91/7 4 May 1991 1 Confirmed",
      "1.1 ANNEX A: SOUNDINGS HB/91/7-A 2–4 Confirmed Sheet 2 is absent. Scan 4 duplicates scan 3. Scan 2: Asked the pilot",
      "2 ŘÁD PŘÍSTAVU HB/91/9 9 May 1991 6 Proposed",
      "Blank sheet 5 Unplaced",
    ]
  expect csv_file(his) == csv_file(hers) and saved_file(his) == file

  bring_in(his, "harbour.txt", harbour)
  expect box_name(his) == "harbour (2)" and rows(his) == ["1 Untitled 1–6 Proposed"]
  his.reload()
  choose(his, "harbour")
  expect rows(his) == handed
}

// All the writing, and how many seals and drawn lines there are, in the run's pictures.
fn drawn(tab: BrowserTab) -> (List<Text>, List<Int>) {
  parts = [".stamp", ".hand", ".blot", "path", ".highlight"]
  (tab.texts(css(".run text")), parts.map(part => tab.count(css(".run .picture {part}"))))
}

test "a built-in box comes back as a copy, which goes its own way" {
  set_time_limit(120s)
  tab = open_marked(23)
  attach(tab, "Under 4 MEMORANDUM")
  for button in ["Open scan 11", "Set aside"] { tab.click(button) }
  (pictures, listed) = (drawn(tab), rows(tab))
  bring_in(tab, "copy.box", saved_file(tab))
  expect box_name(tab) == "Box 14 (2)" and drawn(tab) == pictures and rows(tab) == listed
  expect tab.texts(css(".list-sheet hgroup > *")).last()
    == "Contents of Box 14 (2): The flood at Pump House 3, 1987"
  expect tab.count(css(".office")) == 1
  expect listed.has(
    "9 ORDER OF THE DIRECTOR GENERAL ORD/87/052 1 Jul 1987 23 Proposed Scan 23 was attached by hand to scan 11, and that no longer holds."
  )

  for button in ["Mark", "Open scan 11", "Return to the run"] { tab.click(button) }
  expect folders(tab).has("4.2: 23") and pile(tab).is_empty()
  start_over(tab)
  expect folders(tab)[..3] == ["1: 1 2", "1.1: 3", "1.2: 4"] and folders(tab).size == 4

  choose(tab, box_14)
  expect pile(tab) == ["11"] and rows(tab) == listed
  choose(tab, "Box 14 (2): The flood at Pump House 3, 1987")
  expect pile(tab).is_empty()
}
