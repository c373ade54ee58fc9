// The list of the show's charts.
import icons { Icon }
import extra/sortable { Sortable }
import ../director
import ../rules/chart { Chart }

live current_id = director.running.current_act()?.id

fn title_of(listed: Chart) -> Text { listed.title(director.asked) }

// The new chart is last, in a list that may be long enough to scroll.
action add_and_reveal() {
  overlap if running

  director.add_act()
  await next_draw()
  Window.scroll("acts", 0, 1_000_000)
}

pub view RunningOrder() {
  <section class="panel order">
    <header>
      <h2>"The show"</h2>
      <button class="small" on.click={add_and_reveal()}>
        <Icon name={icons.plus}/> "Add a chart"
      </button>
    </header>
    if director.running.acts.is_empty() {
      <p class="muted">"There are no charts. Add one, and the band will form it."</p>
    }
    <div class="acts" id="acts">
      <Sortable
        items={director.running.acts}
        id={act => act.id}
        name={act => title_of(act.chart)}
        label="Charts, in order"
        on.move={director.move_act(value.id, value.to.index)}
      >
        view row(act) {
          <div class="act" class.current={act.id == @current_id}>
            <button
              class="plain go"
              aria-current={act.id == @current_id}
              on.click={director.go_to_act(act.id)}
            >
              <ShapeIcon shape={act.chart.shape()}/>
              <span>{title_of(act.chart)}</span>
            </button>
            <button
              class="ghost icon small"
              aria-label="Remove {title_of(act.chart)}"
              on.click={director.remove_act(act.id)}
            >
              <Icon name={icons.x}/>
            </button>
          </div>
        }
      </Sortable>
    </div>
  </section>
}

view ShapeIcon(shape: chart.Shape?) {
  match shape {
    some(:ring) => <Icon name={icons.chart_pie}/>
    some(:crossed) => <Icon name={icons.grid_3x3}/>
    else => <Icon name={icons.chart_column_big}/>
  }
}
