// The tools along the bottom of the window, with the options of the one that's in hand.
import icons { Drawing, Icon }
import ../map/kinds { Gauge }
import ../post/message { longest_message }
import ./hand { Tool }
import ./help
import ./state
import ./viewport

table icon_of(tool: Tool) -> Drawing {
  :look    => icons.hand
  :country => icons.lasso
  :road    => icons.route
  :send    => icons.send
  :drop    => icons.package_x
  :erase   => icons.eraser
}

pub view Toolbar() {
  <div class="toolbar">
    if hand.is_hinting { <p class="hint">{hand.tool.hint}</p> }
    if hand.tool == :road { <Gauges/> }
    if hand.tool == :send { <Draft/> }
    if hand.tool == :drop { <PutBack/> }
    <div class="panel" role="group" aria-label="Tools">
      for tool in Tool.all {
        <button class="ghost tool" aria-pressed={hand.tool == tool} on.click={hand.pick_up(tool)}>
          <Icon name={icon_of(tool)}/>{tool.title}
        </button>
      }
      <IconButton
        label="Undo"
        icon={icons.undo_2}
        disabled={not state.history.can_undo()}
        on.click={state.undo_change()}
      />
      <IconButton
        label="Redo"
        icon={icons.redo_2}
        disabled={not state.history.can_redo()}
        on.click={state.redo_change()}
      />
      <IconButton label="Reset the view" icon={icons.maximize} on.click={viewport.show_all()}/>
      <IconButton label="What is this?" icon={icons.circle_question_mark} on.click={help.open()}/>
    </div>
  </div>
}

view IconButton(label: Str, icon: Drawing, ...button) {
  <button class="ghost icon" aria-label={label} data-tip={label} ...><Icon name={icon}/></button>
}

view Gauges() {
  <div class="panel" role="group" aria-label="Width">
    for gauge in Gauge.all {
      <button
        class="ghost tool"
        aria-pressed={hand.gauge == gauge}
        on.click={hand.set_gauge(gauge)}
      >
        <span class="gauge" style.height="{gauge.width - 8}px"></span>"{gauge.title} {gauge.width}"
      </button>
    }
  </div>
}

view PutBack() {
  <div class="panel">
    <button
      class="ghost"
      disabled={not state.current.service.can_put_back()}
      on.click={state.put_back()}
    >
      <Icon name={icons.package_plus}/>"Put back"
    </button>
  </div>
}

view Draft() {
  <label class="panel draft">
    <span>"Message"</span>
    <input maxlength={longest_message} value={hand.draft} on.input={hand.set_draft(value)}/>
  </label>
}
