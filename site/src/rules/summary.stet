// Gathers what the marks on a document's scans say about the whole of it.
import time
import ./division { Document }
import ./marks { Facts }

pub data Summary {
  heading: Text? = none,
  reference: Text? = none,
  date: time.Date? = none,
  mentions: List<Text> = [],
}

pub fn summarize(facts: [Facts], document: Document) -> Summary {
  // A scan that's filed here from earlier in the box shouldn't give the document its title.
  scans = document.scans.sorted_by(scan => scan < document.first)
  var mentions = List<Text>()
  for mention in scans.flat_map(scan => facts[scan].mentions) {
    if not mentions.has(mention) { mentions.push(mention) }
  }

  Summary {
    heading: scans.filter_map(scan => facts[scan].heading).first(),
    reference: scans.filter_map(scan => facts[scan].reference).first(),
    date: scans.filter_map(scan => facts[scan].date).first(),
    mentions,
  }
}
