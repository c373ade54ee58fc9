// One person's way through the show.
import icons { Icon }
import ./roster { Roster }
import ../director
import ../plume
import ../presenting
import ../rules/chart { Chart }

pub view PlumePanel() {
  var is_finding = false

  <section class="panel">
    <header>
      <Icon name={icons.feather}/>
      if plume.wearer is some(who) {
        <h2>"Following {director.asked.names[who]}"</h2>
        <button class="small ghost" on.click={plume.take_off()}>"Take the plume off"</button>
      } else {
        <h2>"Follow one person"</h2>
      }
      <button class="small" on.click={@is_finding = true}>
        <Icon name={icons.search}/> "Find by name"
      </button>
      <button class="small" on.click={plume.give_to_someone_else()}>
        <Icon name={icons.dices}/> "Pick at random"
      </button>
    </header>
    if plume.wearer is some(who) {
      if not presenting.is_on and director.running.current_act() is some(act) {
        <p class="whereabouts">"{whereabouts(who)}{own_words(act.chart, who)}."</p>
      }
      <Story who={who}/>
    } else {
      <p class="muted">
        "Click any marcher to put a plume on their hat, and see where each answer takes them."
      </p>
    }
  </section>
  if @is_finding { <Roster on.close={@is_finding = false}/> }
}

// The audience sees someone's group, but never their own words.
pub view PlumeCaption() {
  if presenting.is_on and plume.wearer is some(who) {
    <p class="whereabouts caption">{whereabouts(who)}</p>
  }
}

fn whereabouts(who: Size) -> Text {
  name = director.asked.names[who]
  label = director.walk.scene.label_of(who)
  if label is :everyone { "Following {name}" } else { "{name} is in {label.words()}" }
}

fn own_words(shown: Chart, who: Size) -> Text {
  wrote = shown.questions().filter_map(i => director.asked.questions[i].overruled(who))
  if wrote.is_empty() { "" } else { ", and wrote “{wrote.join("” and “")}”" }
}

view Story(who: Size) {
  <ol class="story">
    for act in director.running.acts {
      others = act.chart.others_like(director.asked, who)
      <li>
        <button
          class="plain"
          aria-current={act.id == director.running.current_act()?.id}
          data-tip={act.chart.title(director.asked)}
          on.click={director.go_to_act(act.id)}
        >
          <b>"{act.chart.label_for(director.asked, who).words()} "</b>
          <small>
            if others == 0 { "the only one" } else { "with {others.with_noun("other", "others")}" }
          </small>
        </button>
      </li>
    }
  </ol>
}
