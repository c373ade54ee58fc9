// One question's groups, and the tools that change them.
import extra/sortable { Sortable }
import ../rules/answer { Answer }
import ../rules/numbers
import ../rules/question { Question, Written }
import ../rules/regroup { Change }
import ../rules/regrouping { Name, Regrouping }

data Group { label: Text, count: Size, written: List<Written> }

fn groups_of(asked: Question) -> List<Group> {
  (labels, counts) = (asked.labels(), asked.counts())
  var groups =
    List.filled_by(labels.size, i => Group { label: labels[i], count: counts[i], written: [] })
  for each in asked.written() { groups[each.group].written.push(each) }
  groups
}

table Tool     | label: Str           | hint: Str                                         | verb: Str {
  count_as     | "Count as"           | "Tick answers or groups, to join or rename them." | "Count them"
  drop_unit    | "Drop a unit"        | "Such as cm or $."                                | "Drop it"
  keep_largest | "Keep the largest"   | "From 1 to 15 groups. The rest count as Other."   | "Keep them"
  own_ranges   | "Own ranges"         | "Such as 150 160. Leave it empty for automatic."  | "Cut there"
  ask_about    | "Ask about a choice" | "Such as Sports, to chart who ticked it."         | "Ask"
}

pub view RegroupPanel(asked: Question, on.regroup: Regrouping) {
  live groups = groups_of(asked)
  live blanks = asked.cells.count(cell => cell.is_empty())
  live cuts = asked.regrouped.cuts.map(cut => numbers.plain(cut)).join(" ")

  var chosen = Set<Text>()
  var refusal: (Tool, Text)? = none
  var entries: List<Text> = List.filled(Tool.all.size, "")

  task show_cuts {
    restart on @cuts

    @entries[Int(Tool.own_ranges)] = @cuts
  }

  fn use_tool(tool: Tool) {
    typed = @entries[Int(tool)]
    change: Change = match tool {
      :count_as => :count_as(@chosen.keys(), typed)
      :drop_unit => :drop_unit(typed)
      :keep_largest => :keep_largest(typed)
      :own_ranges => :cut_at(typed)
      :ask_about => :ask_about(typed)
    }

    next = regroup.apply(change, asked) catch why {
      @refusal = (tool, why.reason())
      return
    }

    @refusal = none
    if tool == :count_as { @chosen = Set() }
    if tool != :own_ranges { @entries[Int(tool)] = "" }
    on.regroup(next)
  }

  fn make(change: Change) {
    @refusal = none
    on.regroup(regroup.apply(change, asked) catch _ { panic("only typed text is refused") })
  }

  fn undo(one: Written) {
    make(:undo(one.text))
    Window.focus("written-{one.id}")
  }

  fn remove(choice: Name) {
    make(:remove_choice(choice))
    Window.focus("tool-ask_about")
  }

  fn reset() {
    make(:reset)
    @chosen = Set()
  }

  <div class="regroup">
    <div class="tools">
      for tool in Tool.all {
        // allow(old-index): each tool's entry stays in its place.
        <ToolForm
          tool={tool}
          typed={edit @entries[Int(tool)]}
          ticked={if tool == :count_as { @chosen.size } else { 0 }}
          refusal={if @refusal is some((refused, why)) and refused == tool { why } else { none }}
          on.use={use_tool(tool)}
        />
      }
      <button class="reset" on.click={reset()}>"Reset the question"</button>
    </div>
    <div class="listing">
      if not asked.regrouped.choices.is_empty() {
        <ChoiceList choices={asked.regrouped.choices} on.remove={remove(value)}/>
      }
      <small class="muted">
        "Drag a group by its handle, or press Space there and use the arrow keys. "
        "Enter on a tick box goes to Count as."
      </small>
      <div class="groups">
        <Sortable
          items={@groups}
          id={group => group.label}
          name={group => group.label}
          label="Groups, in order"
          by_handle_only
          on.move={make(:move(value.from.index, value.to.index))}
        >
          view row(group) {
            <GroupRow group={group} chosen={edit @chosen} on.undo={undo(value)}/>
          }
        </Sortable>
        if @blanks > 0 {
          <p class="blanks heading">
            <b>{Answer.blank.label()}</b> " " <span class="badge">{@blanks}</span>
          </p>
        }
      </div>
    </div>
  </div>
}

view ChoiceList(choices: [Name], on.remove: Name) {
  <small class="muted">
    "Each of these choices is a question too. Removing one loses its charts."
  </small>
  <ul class="choices" aria-label="Choices asked about">
    for i, choice in choices key i {
      <li>
        <b>{choice}</b>
        <button class="link" aria-label="Remove {choice}" on.click={on.remove(choice)}>
          "Remove"
        </button>
      </li>
    }
  </ul>
}

view ToolForm(tool: Tool, edit typed: Text, ticked: Size, refusal: Text?, on.use) {
  <form class="tool" on.submit={on.use()}>
    <label for="tool-{tool.name}">{tool.label}</label>
    <div class="entry">
      <input
        id="tool-{tool.name}"
        autocomplete="off"
        aria-describedby="hint-{tool.name}"
        aria-invalid={refusal is not none}
        value={edit @typed}
      />
      <button>{tool.verb}</button>
    </div>
    if refusal is some(why) {
      <small id="hint-{tool.name}" class="danger" role="alert">{why}</small>
    } else {
      <small id="hint-{tool.name}" class="muted">
        if ticked > 0 { "{ticked.with_noun("answer", "answers")} ticked." } else { {tool.hint} }
      </small>
    }
  </form>
}

view GroupRow(group: Group, edit chosen: Set<Text>, on.undo: Written) {
  // Then the group's own tick box is the answer's too.
  live is_as_written =
    group.written is [only] and only.counts_as is none and only.text == group.label

  fn tick(answers: [Written], is_on: Bool) {
    for one in answers {
      if is_on { _ = @chosen.add(one.text) } else { _ = @chosen.swap_remove(one.text) }
    }
  }

  <div class="group">
    <label class="heading">
      <input
        type="checkbox"
        id={if @is_as_written { "written-{group.written[0].id}" } else { none }}
        aria-label="Group {group.label}"
        checked={group.written.all(one => @chosen.has(one.text))}
        on.change={tick(group.written, checked)}
        on.keydown.enter={Window.focus("tool-count_as")}
      />
      <b>{group.label}</b> " " <span class="badge">{group.count}</span>
    </label>
    if not @is_as_written {
      for one in group.written {
        <span class="written">
          <label>
            <input
              type="checkbox"
              id="written-{one.id}"
              aria-label="Answer {one.text}"
              checked={@chosen.has(one.text)}
              on.change={tick([one], checked)}
              on.keydown.enter={Window.focus("tool-count_as")}
            />
            <span>
              {one.text}
              if one.counts_as is some(name) and name != group.label { " → {name}" }
              <span class="muted">" ×{one.count}"</span>
            </span>
          </label>
          if one.counts_as is not none {
            <button class="link" aria-label="Undo {one.text}" on.click={on.undo(one)}>
              "Undo"
            </button>
          }
        </span>
      }
    }
  </div>
}
