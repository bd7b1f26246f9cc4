import test_tabs { css, open_tab }
import ./helpers { bring_in, find_all, open_file, rows }

with test_tabs

test "the example in README.md runs as it's shown" {
  set_time_limit(60s)
  pier = """
    REPAIRS TO THE PIER
    Ref: HB/91/7    4 May 1991
    Enc. Survey SV/91/3
    Page 1 of 1
    ~
    ~
    SURVEY
    Ref: SV/91/3    2 May 1991
    Page 1 of 3
    ~
    Ref: SV/91/3
    Page 3 of 3
    ~
    INVOICE
    No. 17/91       3 June 1991

    """
  tab = open_file("pier.txt", pier.replace("~", "\u{c}"))
  find_all(tab)
  for button in ["Open scan 2", "Set aside", "Divide", "Confirm all"] { tab.click(button) }
  expect rows(tab) == [
    "1 REPAIRS TO THE PIER HB/91/7 4 May 1991 1 Confirmed",
    "1.1 SURVEY SV/91/3 2 May 1991 3–4 Confirmed Sheet 2 is absent.",
    "2 INVOICE 17/91 3 Jun 1991 5 Confirmed",
    "Blank sheet 2 Unplaced",
  ]
}

test "every screen fits a phone" {
  tab = open_tab("/")
  tab.resize(360, 740)
  find_all(tab)
  for screen in ["Mark", "Divide", "Contents"] {
    tab.click(screen)
    expect not tab.overflows_horizontally(css("html, .screen, .top-bar"))
  }
}

test "a box with a long name and long lines fits a phone too" {
  set_time_limit(60s)
  tab = open_tab("/")
  tab.resize(360, 740)
  long = "W".repeat(120)
  bring_in(tab, "{long}.txt", "{long}\nEnc. {long}\u{c}a")
  tab.click("Find typed marks")
  for screen in ["Divide", "Contents", "Mark"] {
    tab.click(screen)
    expect not tab.overflows_horizontally(css("html, .screen, .top-bar"))
  }

  tab.click(css("#box"))
  expect not tab.overflows_horizontally(css(".long-menu"))
  tab.click("Remove this box…")
  expect not tab.overflows_horizontally(css("dialog"))
}

test "a finger can mark a scan on a phone" {
  tab = open_tab("/")
  tab.resize(390, 800)
  tab.click("Start at scan 5")
  tab.finger_down(css("#scan"), 50.0, 130.0)
  tab.finger_move(css("#scan"), 250.0, 165.0)
  tab.finger_up()
  expect tab.value("Text of mark 1") == "Ref: INS/87/031"
}

test "a careless visitor breaks nothing" {
  set_time_limit(120s)
  open_tab("/").run_random_steps(80)
}
