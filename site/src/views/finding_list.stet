// What's amiss in a document, with a button wherever there's something to do about it.
import icons { Icon }
import ../deciding
import ../marking
import ../rules/wording { scan_ranges }
import ../rules/findings { Finding }
import ../rules/lapses { Lapse }
import ../rules/survey { Entry }
import ./comparison { Comparison }

pub view FindingList(entry: Entry) {
  var compared: (Size, Size)? = none

  live unmarked = entry.document.scans.filter(scan => marking.unmarked.has(scan))

  <ul class="findings" tabindex="-1">
    for at, finding in entry.findings key at {
      <li class.lacking={finding is :absent(_) | :no_attachment(_) | :lapsed(_)}>
        <FindingIcon finding={finding}/>
        <span>{finding.label()}</span>
        match finding {
          :stray(scan) => <button
            class="link"
            aria-label="File scan {scan + 1} in document {entry.label()}"
            on.click={deciding.place(scan, :filed_with(entry.document.first))}
          >
            "File it here"
          </button>
          :duplicate(scan, other) | :lookalike(scan, other, _) => <button
            class="link"
            aria-label="Compare scans {other + 1} and {scan + 1}"
            on.click={@compared = (other, scan)}
          >
            "Compare"
          </button>
          :lapsed(lapse) => <Answers entry={entry} lapse={lapse}/>
          else => {}
        }
      </li>
    }
  </ul>
  if not entry.is_confirmed and not @unmarked.is_empty() {
    <p class="unmarked muted">"Not marked yet: {scan_ranges(@unmarked)}"</p>
  }
  if @compared is some((earlier, later)) {
    <Comparison earlier={earlier} later={later} on.close={@compared = none}/>
  }
}

view Answers(entry: Entry, lapse: Lapse) {
  <div class="answers">
    if lapse.can_apply() {
      <button
        class="link"
        aria-label="Apply it (scan {lapse.scan + 1})"
        on.click={deciding.apply_choice(entry.document, lapse.scan)}
      >
        "Apply it"
      </button>
    }
    <button
      class="link"
      aria-label="Drop it (scan {lapse.scan + 1})"
      on.click={deciding.drop_choice(lapse.scan)}
    >
      "Drop it"
    </button>
  </div>
}

view FindingIcon(finding: Finding) {
  match finding {
    :absent(_) => <Icon name={icons.file_x}/>
    :stray(_) => <Icon name={icons.file_search}/>
    :filed(_) => <Icon name={icons.file_input}/>
    :out_of_order => <Icon name={icons.shuffle}/>
    :duplicate(_, _) => <Icon name={icons.files}/>
    :lookalike(_, _, _) => <Icon name={icons.file_diff}/>
    :no_attachment(_) => <Icon name={icons.paperclip}/>
    :lapsed(_) => <Icon name={icons.unlink}/>
  }
}
