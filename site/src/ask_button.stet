// Asks the hosts for a game, or takes that back.
import icons { Icon }
import ../../src/requests

pub view AskButton(has_asked: Bool) {
  if has_asked {
    <div class="row">
      <span class="status success" role="status">"The hosts can see that you'd like a game"</span>
      <button on.click={await Server.requests.set_asking(false)}>"Never mind"</button>
    </div>
  } else {
    <button class="primary" on.click={await Server.requests.set_asking(true)}>
      <Icon name={icons.hand}/>
      "Ask for a game"
    </button>
  }
}
