// The controls along the top of the map.
import icons { Icon }
import ../commands
import ../comparison
import ../editor
import ../rules/demand { Period }
import ../world

pub view Toolbar() {
  <div class="toolbar">
    <Periods label="Time of day" chosen={world.demand.period} on.pick={world.begin(value)}/>
    <div class="segmented" role="group" aria-label="Pace">
      <PaceButton pace={:paused} icon={icons.pause}/>
      <PaceButton pace={:normal} icon={icons.play}/>
      <PaceButton pace={:fast} icon={icons.fast_forward}/>
    </div>
    <div class="tools">
      <button class="ghost small" aria-pressed={comparison.is_open} on.click={comparison.toggle()}>
        <Icon name={icons.scale}/>"Compare"
      </button>
      <Tool
        label="Undo"
        icon={icons.undo_2}
        disabled={not editor.can_undo}
        on.click={editor.undo_change()}
      />
      <Tool
        label="Redo"
        icon={icons.redo_2}
        disabled={not editor.can_redo}
        on.click={editor.redo_change()}
      />
      <Tool label="Help" icon={icons.info} on.click={commands.show_help(true)}/>
    </div>
  </div>
}

pub view Periods(label: Str, chosen: Period, on.pick: Period) {
  <div class="segmented" role="group" aria-label={label}>
    for period in Period.all {
      <button class="small" aria-pressed={period == chosen} on.click={on.pick(period)}>
        {period.title}
      </button>
    }
  </div>
}

view PaceButton(pace: world.Pace, icon: icons.Drawing) {
  <button
    class="small"
    aria-label={pace.title}
    data-tip={pace.title}
    aria-pressed={world.pace == pace}
    on.click={world.set_pace(pace)}
  >
    <Icon name={icon}/>
  </button>
}

view Tool(label: Str, icon: icons.Drawing, ...button) {
  <button class="ghost icon small" aria-label={label} data-tip={label} ...>
    <Icon name={icon}/>
  </button>
}
