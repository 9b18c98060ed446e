// The controls, in the order that a visitor needs them.
import icons { Icon }
import ./exhibit { send }
import ./families { most_families }
import ./hand { Tool }
import ./slider { Slider }
import ./words
import ./world { Report }
import ./experiment { Lens }

table tool_icon(tool: Tool) -> icons.Drawing {
  :comb    => icons.waves
  :shake   => icons.vibrate
  :thicken => icons.mountain
  :thin    => icons.shovel
  :dryer   => icons.wind
}

table lens_icon(lens: Lens) -> icons.Drawing {
  :clay     => icons.eye
  :stress   => icons.zap
  :memory   => icons.fingerprint
  :families => icons.palette
}

pub view Panel(report: Report) {
  <div class="panel">
    <section aria-labelledby="work">
      <h2 id="work">"Work the clay"</h2>
      <div class="choices">
        for tool in [Tool.comb, Tool.shake, Tool.thicken, Tool.thin] {
          <ToolButton tool={tool} chosen={report.tool}/>
        }
      </div>
    </section>
    <section aria-labelledby="dry">
      <h2 id="dry">"Dry it"</h2>
      <div class="choices">
        <button
          class="sun"
          aria-pressed={report.is_sunny}
          on.click={send(:set_sun(not report.is_sunny))}
        >
          <Icon name={icons.sun}/>"Sun"
        </button>
        <ToolButton tool={:dryer} chosen={report.tool}/>
      </div>
    </section>
    <section aria-labelledby="look">
      <h2 id="look">"Look closer"</h2>
      <LensChoices report={report}/>
      <div class="sliders">
        <ParentPlates report={report}/>
        <LookBack report={report}/>
        <button
          class="its-parent"
          disabled={not report.is_pinned or report.kin is none}
          on.click={send(:go_to_parent)}
        >
          <Icon name={icons.git_fork}/>"Its parent"
        </button>
      </div>
    </section>
    <Figures report={report}/>
    <div class="choices trays">
      <button class="ghost" on.click={send(:pour)}>
        <Icon name={icons.droplets}/>"Fresh clay"
      </button>
      <button class="ghost" on.click={send(:start_tour)}>
        <Icon name={icons.play}/>
        if report.is_touring { "Next design" } else { "Watch a demo" }
      </button>
      <button class="ghost" disabled={not report.can_bring_back} on.click={send(:bring_back)}>
        <Icon name={icons.undo_2}/>"Bring mine back"
      </button>
    </div>
  </div>
}

view ToolButton(tool: Tool, chosen: Tool) {
  <button aria-pressed={tool == chosen} on.click={send(:choose(tool))}>
    <Icon name={tool_icon(tool)}/>{words.tool_name(tool)}
  </button>
}

view LensChoices(report: Report) {
  <div class="choices">
    for lens in Lens.all {
      <button aria-pressed={lens == report.lens} on.click={send(:look(lens))}>
        <Icon name={lens_icon(lens)}/>{words.lens_name(lens)}
      </button>
    }
  </div>
}

view ParentPlates(report: Report) {
  <div class="parent-plates" class.unused={report.lens != :families}>
    <label>
      "Parent plates"
      <Slider
        least={2}
        most={most_families}
        at={exhibit.family_count}
        on.slide={send(:set_families(value))}
      />
    </label>
    <span aria-hidden="true">{exhibit.family_count}</span>
  </div>
}

view LookBack(report: Report) {
  <label class="look-back">
    "Look back"
    <Slider
      least={0}
      most={report.latest}
      at={exhibit.moment}
      aria-valuetext={words.moment(report)}
      disabled={not report.can_look_back}
      on.slide={send(:look_back(value))}
    />
  </label>
  <button
    disabled={not report.can_look_back}
    on.click={send(if report.is_replaying { :pause } else { :replay })}
  >
    <Icon name={if report.is_replaying { icons.pause } else { icons.rotate_ccw }}/>
    if report.is_replaying { "Pause" } else { "Replay" }
  </button>
}

view Figures(report: Report) {
  <dl class="figures">
    <div><dt>"Cracks"</dt><dd>{report.cracks.with_commas()}</dd></div>
    <div><dt>"Plates"</dt><dd>{report.pieces.with_commas()}</dd></div>
    <div><dt>"Stress spent"</dt><dd>"{report.percent_spent}%"</dd></div>
  </dl>
}
