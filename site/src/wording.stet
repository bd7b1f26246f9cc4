// Ways of saying things that the page and the exported list share.
import time

const months: List<Text> = [
  "Jan", "Feb", "Mar", "Apr", "May", "Jun", "Jul", "Aug", "Sep", "Oct", "Nov", "Dec",
]

pub fn date_text(date: time.Date) -> Text { "{date.day} {months[date.month - 1]} {date.year}" }

expect time.Date.of(1987, 12, 4).map(date_text) == "4 Dec 1987"
