// What the exhibit says to its visitor.
import ./hand { Tool }
import ./rules/grid
import ./rules/tray { ticks_per_second }
import ./world { Report }
import ./experiment { Lens }

pub table tool_name(tool: Tool) -> Str {
  :comb    => "Comb"
  :shake   => "Shake"
  :thicken => "Thicken"
  :thin    => "Thin"
  :dryer   => "Dryer"
}

pub table lens_name(lens: Lens) -> Str {
  :clay     => "Clay"
  :stress   => "Stress"
  :memory   => "Memory"
  :families => "Families"
}

table tool_hint(tool: Tool) -> Str {
  :comb    => "Drag to comb the clay, then turn on the sun. It will crack along your strokes."
  :shake   => "Drag to and fro to shake the tray. Shaken clay cracks across the way it moved."
  :thicken => "Hold to heap up the clay. Thick clay dries last, and breaks into broad plates."
  :thin    => "Hold to scrape clay away. Thin clay dries first, and breaks into small flakes."
  :dryer   => "Hold to dry one spot. Cracks will follow you, and wait where the clay is wet."
}

pub fn caption(report: Report) -> Text {
  if report.is_tour_near { return "Still there? The demo is about to start." }
  about = lens_caption(report)
  if report.is_looking_back() { return "Looking back, at {moment(report)}. {about}" }
  if report.stage == :finished { "{about} Press Replay to watch it crack." } else { about }
}

pub fn moment(report: Report) -> Text {
  "{seconds(report.moment)} of {seconds(report.latest)} seconds"
}

fn seconds(ticks: Int) -> Text { (F64(ticks) / F64(ticks_per_second)).to_fixed(1) }

fn lens_caption(report: Report) -> Text {
  match report.lens {
    :clay if report.is_looking_back() => drying_caption(report.cracks)
    :clay => clay_caption(report)
    :stress if report.stage == :finished => "Drying is over, and this is the stress that was left. "
      + "Blue is slack, bright nearly broke, and gray was too near an edge to start a crack."
    :stress => "Blue clay is slack, bright is about to break, and gray is stressed but too near an edge to start a crack."
    :memory => "Threads of light show where the clay remembers being moved, and which way it would rather crack."
    :families => families_caption(report)
  }
}

fn families_caption(report: Report) -> Text {
  if report.kin is some(kin) {
    return "This piece's {area(kin.piece)} and its sibling's {area(kin.sibling)} "
      + "add up to their parent's {area(kin.parent)}."
  }

  if report.is_pinned {
    return "This plate is the whole tray, all {area(grid.cell_count)} of it."
  }

  if report.pieces == 1 {
    if report.is_looking_back() { return "The clay is still one plate." }
    return "The clay is still one plate. Dry it, and watch it divide."
  }

  key =
    "Each color is one of {min(report.family_count, report.pieces)} plates that were once whole."
  if report.is_touring { return key }
  if report.can_pin {
    return "{key} Point at a piece to see its parent, or press to pin it."
  }

  "{key} Point at a piece to see its parent."
}

fn area(square_millimeters: Int) -> Text { "{square_millimeters.with_commas()} mm²" }

fn clay_caption(report: Report) -> Text {
  if report.is_too_stiff {
    if report.stage == :wet {
      return "The clay here has hardened. Only wet clay can be worked."
    }

    return "This clay has hardened. Choose Fresh clay to start again."
  }

  match report.stage {
    :wet if report.is_touring and not report.is_sunny =>
      "The marks sink away, but the wet clay remembers how it was moved."
    :finished if report.is_touring => "What the clay remembered has come back as cracks."
    :finished => "The mosaic is finished. Choose Families to see where each piece came from."
    :wet if not report.is_sunny => tool_hint(report.tool)
    :set if report.tool == :dryer and not report.is_sunny => tool_hint(:dryer)
    :set if not report.is_sunny =>
      "This clay is too stiff to work. Dry it further, or pour fresh clay."
    else => drying_caption(report.cracks)
  }
}

table drying_caption(cracks: Int) -> Str {
  0       => "The drying clay wants to shrink, but the tray holds it. Stress is building."
  1..=11  => "A crack starts where stress most exceeds strength, and spends stress as it runs."
  12..=90 => "Beside a crack, the only pull left is along it. So later cracks turn to meet it squarely."
  else    => "Stress builds again in the middle of each plate, until that divides too."
}
