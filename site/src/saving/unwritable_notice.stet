// Tells a player that a save couldn't be written. Left to itself, Stet would lay this notice over
// the prompt's buttons.
import icons { Icon }
import notices { Notices }

pub view UnwritableNotice() {
  <div id="unwritable-notice">
    <Notices status>
      view show(notice) {
        <p>
          <span>{notice.text}</span>
          <notices.Button notice={notice} choice={:dismiss} class="plain" aria-label="Dismiss">
            <Icon name={icons.x}/>
          </notices.Button>
        </p>
      }
    </Notices>
  </div>
}
