// How to play. The clock stops while it's open.
import icons { Icon }
import widgets/dialog
import widgets/shortcuts { KeyCaps }
import /site/src/game
import /site/src/keys
import /site/src/rules/commands { Command }

pub view HelpButton() {
  <button
    class="icon"
    aria-label="How to play"
    data-tip="How to play"
    on.click={game.show_help(true)}
  >
    <Icon name={icons.circle_question_mark}/>
  </button>
}

pub view Help() {
  <dialog.Dialog class="help" aria-label="How to play" on.close={game.show_help(false)}>
    <h2 tabindex="-1" autofocus>"How to play"</h2>
    <p>
      "Stack the team up, heaviest first, and bring the prizes down before sunset. "
      "Someone slips only when one of their two bars overflows."
    </p>
    <p>
      <b>"Load 120/230"</b>
      " is 120 kg on legs that can bear 230. The load is everyone above, less what the pole carries "
      "for those who brace. Tired legs bear less."
    </p>
    <p>
      <b>"Grip 20/45"</b>
      " is 20 kg needed, of 45 that friction can hold. It takes more under a load, and a whole body's "
      "weight to hang alone. Grease and tired arms weaken it."
    </p>
    <dl>
      for command in Command.all {
        <dt><KeyCaps keys={keys.key_of(command)}/> {command.title}</dt>
        <dd>{command.about}</dd>
      }
    </dl>
    <p>
      "Anchors and the base divide the load by how strong their legs are. An anchor tires and can "
      "slip, and stays until you give them another order or the tower has no base."
    </p>
    <p>
      "Grease that's wiped onto a shirt seeps onto the hands, and five seconds' rest in the stack "
      "wipes them clean again. To clean a shirt, send its wearer down to wipe. "
      "A fall wipes the pole too. A striped button is likely to make someone slip, and an order with "
      "no stripes can still end in a fall."
    </p>
    <p>"Keys 1 to 6 pick a friend. P pauses, and you can still give orders."</p>
    <button class="primary" on.click={game.show_help(false)}>"Got it"</button>
  </dialog.Dialog>
}
