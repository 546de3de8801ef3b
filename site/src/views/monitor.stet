// Draws one frame of the credits, as it would go out.
import ../rules/caption_text { CaptionLine }
import ../rules/cue { Strength }
import ../rules/job { Caption, Job }
import ../rules/lettering { Style }
import ../rules/plan { Plan }
import ../rules/screen { Band, Edge }
import ../rules/sheet { Label }

pub view Monitor(plan: Plan, frame: Int, shows_guides: Bool) {
  live shown = frame.clamp(0, plan.job.slot - 1)
  live on_air = plan.cues[plan.cue_at(@shown)]
  live captions = plan.job.captions.filter(caption => caption.is_up_at(@shown))

  <svg class="picture" viewBox="0 0 {screen.width} {screen.height}" role="img" aria-label="Preview">
    if shows_guides { <Guides job={plan.job} captions={@captions}/> }
    for i, label in plan.picture(@shown) key i {
      <Lettering label={label} strength={@on_air.strength(label, @shown)}/>
    }
    for edge in Edge.all {
      for i, line in caption_text.lines_at(plan.job, edge, @shown) key i {
        <CaptionText line={line}/>
      }
    }
  </svg>
}

view Lettering(label: Label, strength: Strength) {
  <text
    class="credit style-{label.style.name}"
    x={label.x}
    y={label.top + label.style.height / 2 + label.style.size / 3}
    font-size={label.style.size}
    style.letter-spacing="{label.style.tracking}px"
    text-anchor={label.anchor.name}
    opacity={F64(strength.part) / F64(strength.whole)}
  >
    {label.text}
  </text>
}

view CaptionText(line: CaptionLine) {
  live width = Style.name.width_of(line.text) + 40

  <rect
    x={screen.center - @width / 2}
    y={line.top}
    width={@width}
    height={screen.caption_line_height}
  />
  <text
    class="caption"
    x={screen.center}
    y={line.top + 47}
    font-size={Style.name.size}
    text-anchor="middle"
  >
    {line.text}
  </text>
}

// The safe area is always outlined, and a caption area is tinted while it's in use.
view Guides(job: Job, captions: [Caption]) {
  <Strip class="safe" band={screen.safe_band}/>
  for edge in Edge.all {
    if captions.any(caption => caption.edge == edge) {
      <Strip class="reserved" band={screen.caption_area(edge, job.caption_lines)}/>
    }
  }
}

view Strip(band: Band, ...rect) {
  <rect x={screen.safe_left} y={band.top} width={screen.safe_width} height={band.height()} .../>
}
