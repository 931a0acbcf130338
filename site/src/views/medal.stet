// A medal, with a few words on it.
import icons { Icon }
import ../rules/awards { Medal }

pub view Badge(medal: Medal, children: view()) {
  <span class="medal {medal.name}"><Icon name={icons.medal}/>children()</span>
}
