// What can be done to the club as a whole.
import icons { Icon }
import widgets/menus { Menu, MenuItem }
import ../navigation
import ../records
import ../rules/club { Club }
import ../rules/sample { sample_club }
import ../spotlight
import ../voyage

action replace_club(replacement: Club) {
  skip if running

  if not await records.replace_club(replacement) { return }
  voyage.go_to(records.today)
  spotlight.follow(none)
  navigation.open(if replacement.is_sample { :island } else { :members })
}

pub view ClubMenu() {
  <div class="row club-menu">
    if records.club.is_sample {
      <span class="muted">"This club is made up."</span>
      <button on.click={replace_club(Club {})}>"Start your own"</button>
    } else {
      <Menu class="ghost">
        view label() { "Change club" <Icon name={icons.chevron_down}/> }
        <MenuItem on.click={replace_club(Club {})}>"Start a new club"</MenuItem>
        <MenuItem on.click={replace_club(sample_club())}>"Show the sample club"</MenuItem>
      </Menu>
    }
  </div>
}
