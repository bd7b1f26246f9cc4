// The work that the browser keeps, including what an earlier version of the page saved.
import test_tabs { TabStorageArea, open_tab }
import ./helpers {
  box_14, box_9, box_name, bring_in, choose, find_all, open_file, pile, rows, saved_file,
  start_over, tags,
}
import ./samples { harbour, harbour_rows }

with test_tabs

test "the place and the work that an earlier version saved still open" {
  tab = open_tab("/")
  in_run = `{"ruling":"open","place":"in_run","filing":"as_proposed"},`.repeat(14)
  work = `{"marks":[`
    + "[],".repeat(14)
    + `[]],"notes":[`
    + `"",`.repeat(14)
    + `"Torn"],`
    + `"decisions":[`
    + in_run
    + `{"ruling":"open","place":"unplaced","filing":"as_proposed"}]}`
  tab.store(:local, "work", `{"boxes":{"pipeline":` + work + `}}`)
  tab.store(:tab, "position", `{"box":"pipeline","scan":14,"screen":"mark"}`)
  tab.reload()
  expect box_name(tab) == "Box 9" and pile(tab) == ["15"] and tab.value("Note") == "Torn"
}

test "an earlier version's work on each box is kept until she changes that box" {
  set_time_limit(120s)
  earlier = open_tab("/", browser: "earlier")
  lists = [box_9, box_14].map(box => {
    choose(earlier, box)
    find_all(earlier)
    for button in ["Confirm document 2", "Open scan 1"] { earlier.click(button) }
    earlier.type("Note", "Torn")
    rows(earlier)
  })

  tab = open_tab("/")
  tab.store(:local, "work", earlier.stored(:unsent, "work"))
  tab.reload()
  expect rows(tab) == lists[1]
  for button in ["Mark", "Open scan 24"] { tab.click(button) }
  tab.type("Note", "New")
  tab.reload()
  expect rows(tab) == lists[1][..12] + ["10 Untitled 24 Proposed Scan 24: New"]

  choose(tab, box_9)
  expect rows(tab) == lists[0]
  start_over(tab)
  tab.reload()
  expect rows(tab) == ["1 Untitled 1–15 Proposed"]
}

test "saved work that's damaged, or doesn't fit the box, gives a fresh start" {
  tab = open_tab("/")
  tab.store(
    each(TabStorageArea.unsent, :local),
    "work",
    each(
      "[",
      `{"boxes":{"flood":{"marks":[],"decisions":[],"notes":[]}}}`,
      `{"boxes":{"flood":{"marks":[[]],"decisions":[],"notes":[]}}}`,
    ),
  )
  tab.reload()
  expect tags(tab) == ["REFERENCE", "DATE", "HEADING", "COUNTER", "SEAL"]
}

test "work that the browser has no room for is reported, and can still be saved to a file" {
  set_time_limit(60s)
  tab = open_file("harbour.txt", harbour)
  tab.set_storage_full(true)
  find_all(tab)
  expect tab.screen().contains("Your changes couldn't be saved on this device.")

  his = open_tab("/", browser: "colleague")
  bring_in(his, "harbour.box", saved_file(tab))
  expect rows(his) == harbour_rows
}
