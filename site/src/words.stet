// What the exhibit says to its visitor.
import ./hand { Tool }
import ./world { Report }

pub table tool_name(tool: Tool) -> Str {
  :comb    => "Comb"
  :shake   => "Shake"
  :thicken => "Thicken"
  :thin    => "Thin"
  :dryer   => "Dryer"
}

table tool_hint(tool: Tool) -> Str {
  :comb    => "Drag to comb the clay, then turn on the sun. It will crack along your strokes."
  :shake   => "Drag to and fro to shake the tray. Shaken clay cracks across the way it moved."
  :thicken => "Hold to heap up the clay. Thick clay dries last, and breaks into broad plates."
  :thin    => "Hold to scrape clay away. Thin clay dries first, and breaks into small flakes."
  :dryer   => "Hold to dry one spot. Cracks will follow you, and wait where the clay is wet."
}

pub fn caption(report: Report) -> Text {
  match report.stage {
    :dry => "The mosaic is finished."
    :wet if not report.is_sunny => tool_hint(report.tool)
    :set if report.tool == :dryer and not report.is_sunny => tool_hint(:dryer)
    :set if not report.is_sunny => "This clay is too stiff to work. Dry it further, or pour fresh clay."
    else => drying_caption(report.cracks)
  }
}

table drying_caption(cracks: Int) -> Str {
  0       => "The drying clay wants to shrink, but the tray holds it. Stress is building."
  1..=11  => "A crack starts where stress most exceeds strength, and spends stress as it runs."
  12..=90 => "Beside a crack, the only pull left is along it. So later cracks turn to meet it squarely."
  else    => "Stress builds again in the middle of each plate, until that divides too."
}
