import test_tabs { css, open_tab }

with test_tabs

test "the scans can be leafed through, and a reload keeps the place" {
  tab = open_tab("/")
  expect tab.has_text(css("#scan"), "FLOOD DAMAGE") and tab.is_disabled("Previous scan")
  tab.click("Next scan")
  tab.reload()
  expect tab.texts(css("#position")) == ["Scan 2 of 24"]
  expect tab.has_text(css("#scan"), "Yours faithfully,")
}

test "every screen fits a phone" {
  tab = open_tab("/")
  tab.resize(360, 740)
  tab.click("Divide")
  tab.click("Find typed marks on every scan")
  for screen in ["Mark", "Divide", "Contents"] {
    tab.click(screen)
    expect not tab.overflows_horizontally(css("html, .screen, .top-bar"))
  }
}

test "a finger can mark a scan on a phone" {
  tab = open_tab("/")
  tab.resize(390, 800)
  tab.click("Start at scan 5")
  tab.finger_down(css("#scan"), 50.0, 130.0)
  tab.finger_move(css("#scan"), 250.0, 165.0)
  tab.finger_up()
  expect tab.value("Text of mark 1") == "Ref: INS/87/031"
}

test "a careless visitor breaks nothing" {
  set_time_limit(120s)
  open_tab("/").run_random_steps(80)
}
