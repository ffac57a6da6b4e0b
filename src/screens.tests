// Reads back what several files' scenes look for on a screen.
import test_tabs { BrowserTab, css }

// Each witness's name, window and badges, on the chart or in the witness order.
pub fn windows(tab: BrowserTab) -> List<Text> {
  names = tab.texts(css(":has(> .window) .witness strong"))
  (times, badges) = (tab.texts(css(".window p")), tab.texts(css(".window .badges")))
  List.filled_by(names.size, at => Text("{names[at]}: {times[at]}, {badges[at]}"))
}

// Downloads the timetable, and returns its lines without their quotes.
pub fn spreadsheet(tab: BrowserTab) -> List<Text> {
  tab.click("Download")
  file = tab.downloads().last() else panic("nothing was downloaded")
  file.text().replace("\"", "").lines().map(line => Text(line))
}
