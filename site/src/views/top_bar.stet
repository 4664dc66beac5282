// The page's name, and the ways to open a night.
import icons { Icon }
import widgets/menus
import ../session
import ../sources/stories { Story }
import ./help { HelpDialog }
import ./paste { PasteDialog }

pub view TopBar() {
  var is_pasting = false
  var is_helping = false

  <header class="bar">
    <h1><Icon name={icons.battery_low}/>"Standby Drain Trace"</h1>
    <button class="ghost" aria-label="How it works" on.click={@is_helping = true}>
      <Icon name={icons.info}/>
      <span class="wide-only">"How it works"</span>
    </button>
    <menus.Menu id="nights" popup_label="Generated nights">
      view label() {
        <Icon name={icons.moon}/>
        if session.story is some(story) { {story.title} } else { "Your logs" }
        <Icon name={icons.chevron_down}/>
      }
      for story in Story.all {
        <menus.MenuItem on.click={session.open_story(story)}>
          "Generate {story.title.lower_ascii()}"
        </menus.MenuItem>
      }
    </menus.Menu>
    <button class="primary" on.click={@is_pasting = true}>
      <Icon name={icons.clipboard_paste}/>
      "Paste logs"
    </button>
  </header>
  if @is_pasting { <PasteDialog on.close={@is_pasting = false}/> }
  if @is_helping { <HelpDialog on.close={@is_helping = false}/> }
}
