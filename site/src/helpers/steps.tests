// What a player does with the keys, the pointer and other tabs, as values that a test can list.
import test_tabs { BrowserTab, css, role }

pub type Step =
  | tab_to(Text)
  | focus(Text)
  | click(Text)
  | tap(Text)
  | press(Text)
  | click_title
  | swipe
  | reload
  | other_tab_saves(Text?)
  | other_tab_saves_unheard(Text)

pub fn take_step(tab: BrowserTab, step: Step) {
  match step {
    :tab_to(control) => tab_to(tab, control)
    :focus(control) => tab.focus(control)
    :click(control) => tab.click(role(:button, control))
    :tap(control) => tab.tap(role(:button, control))
    :press(key) => tab.press(key)
    :click_title => tab.click(css("h1"))
    :swipe => {
      tab.finger_down(css("canvas"), 100.0, 100.0)
      tab.finger_move(css("canvas"), 100.0, 50.0)
      tab.finger_up()
    }
    :reload => tab.reload()
    :other_tab_saves(text) => tab.store(:local, "course", text)
    :other_tab_saves_unheard(text) => tab.store(:local, "course", text, is_heard: false)
  }
}

pub fn focused(tab: BrowserTab) -> Text {
  if tab.count(css(":focus")) == 0 { "" } else { tab.name_of(css(":focus")) }
}

// Goes backward through the page, which is the short way from the prompt to the masthead.
pub fn tab_to(tab: BrowserTab, control: Str) {
  for _ in 0..12 {
    tab.press("shift+tab")
    if focused(tab) == control { return }
  }

  panic("the keyboard can't reach {control}")
}
