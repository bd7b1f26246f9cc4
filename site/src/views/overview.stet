// The screen for dividing: the whole box spread out, to cut, join and confirm.
import icons { Icon }
import ../deciding
import ../marking
import ../state
import ./folders { Folders }

pub view Overview() {
  <header class="screen-heading">
    <hgroup>
      <h2>{state.box.title()}</h2>
      <p>
        "Cut between two scans, or join a folder to the one before. Later marks never move a confirmed boundary."
      </p>
    </hgroup>
    <button on.click={marking.find_typed(0, state.scan_count)}>
      <Icon name={icons.scan_text}/>"Find typed marks on every scan"
    </button>
    <button
      disabled={state.survey.confirmed_count() == state.survey.entries.size}
      on.click={deciding.confirm_all()}
    >
      <Icon name={icons.check_check}/>"Confirm all"
    </button>
  </header>
  <Folders is_spread/>
}
