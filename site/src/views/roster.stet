// Everyone in the band and the group that they're in, to find someone by name.
import fields
import extra/data_table
import widgets/dialog
import ../director
import ../plume

pub data Member { marcher: Int, name: Text, group: Text }
pub Member is fields.Fields

pub view Roster(on.close) {
  live members = List.filled_by(director.asked.names.size, marcher => Member {
    marcher,
    name: director.asked.names[marcher],
    group: director.walk.scene.label_of(marcher).words(),
  })

  live columns = [
    data_table.column("name", "Name"),
    data_table.column("group", "Group", cell_class: "wrap"),
  ]
  live table = data_table.table(@members, member => "{member.marcher}", @columns)

  task focus_search {
    await next_draw()
    Window.focus_match(".roster input", 0)
  }

  fn follow(marcher: Int) {
    plume.give_to(marcher)
    on.close()
  }

  <dialog.Sheet side={:right} class="roster" aria-label="Roster" on.close={on.close()}>
    <div class="stack">
      <header class="row">
        <h2>"Who should wear the plume?"</h2>
        <button class="ghost end" on.click={on.close()}>"Close"</button>
      </header>
      <data_table.Search table={@table}/>
      <data_table.Table table={@table} label="Marchers">
        view cell(member, column) {
          if column == "name" {
            <button class="link" on.click={follow(member.marcher)}>{member.name}</button>
          } else {
            {member.group}
          }
        }
      </data_table.Table>
      <data_table.Footer table={@table}/>
    </div>
  </dialog.Sheet>
}
