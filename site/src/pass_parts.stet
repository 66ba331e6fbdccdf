// The pieces that each list of passes is made of.
import icons { Icon }
import widgets/dialog
import ../../src/board { Board, Pass }
import ../../src/passes
import ./tool_icon { ToolIcon }

// As in "Saw at Yard", or just "Saw" on a site that has one area.
pub fn placed(what: Str, area: Text?) -> Text {
  if area is some(name) { "{what} at {name}" } else { what }
}

// `children` goes under the holder's name and tool.
pub view PassSummary(pass: Pass, children: view()) {
  <ToolIcon kind={pass.kind}/>
  <div class="pass-summary">
    <strong>
      {pass.holder} if pass.is_mine { " (you)" }
    </strong>
    <small>"{placed(pass.tool, pass.area)} · #{pass.number}"</small>
    children()
  </div>
}

// This asks first, since the holder loses their place in line.
pub view EndButton(pass: Pass) {
  if pass.may_end and not pass.is_mine {
    <button
      class="ghost icon"
      aria-label="End {pass.holder}'s pass"
      data-tip="End this pass"
      on.click={
        detail = "Make sure that they've put the tool down."
        if await dialog.confirm("End {pass.holder}'s pass?", detail, accept: "End pass") {
          await Server.passes.end(pass.number)
        }
      }
    >
      <Icon name={icons.x}/>
    </button>
  }
}

// None is chosen beforehand, since a pass for the wrong area would be green with nobody watching.
pub view AreaOptions(site: Board) {
  <option value="">"Choose an area"</option>
  for area in site.areas {
    <option value={area.id}>
      {area.name} if area.is_closed { " (closed)" }
    </option>
  }
}
