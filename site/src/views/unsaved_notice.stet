// The notice that a save has failed. Left to itself, Stet lays it over the prompt's buttons.
import icons { Icon }
import notices { Notices }

pub view UnsavedNotice() {
  <div id="unsaved-notice">
    <Notices status>
      view show(notice) {
        <p>
          <span>{notice.text}</span>
          <notices.Button notice={notice} choice={:dismiss} class="plain" aria-label="Dismiss">
            <Icon name={icons.x}/>
          </notices.Button>
        </p>
      }
    </Notices>
  </div>
}
