// The true slice with the student's drawing over it, and what there is to say about each shape.
import icons { Icon }
import ../picture/paint { lumen_share }
import ../rules/marking { Report }
import ../rules/relationships { Relationship, worst_relationships }
import ../rules/remarks { headline, remarks, score, sentence_on }
import ../rules/slice { Section }
import ./session
import ./sheet { DrawnOval, Ruling, points_of, view_box }
import ./sketch

pub view AnswerSheet(report: Report, is_put_back: Bool, chosen: Relationship?) {
  // The move that's applied to her drawing, if she has asked to see it put back.
  live correction = if is_put_back { report.reorientation?.inverse() } else { none }
  live is_as_judged = is_put_back or report.reorientation is none
  live picked: List<Int> = if chosen is some(lost) { [lost.first, lost.second] } else { [] }

  <svg
    id="answer"
    class="sheet"
    class.picking={chosen is not none}
    viewBox={view_box}
    role="img"
    aria-label="The true slice, with your drawing over it"
  >
    <Ruling/>
    for at, section in report.sections key at {
      <g class="part" class.picked={@picked.has(at)}><TrueShape section={section}/></g>
    }
    <g
      class="attempt"
      class.sideways={@correction == :sideways}
      class.upside-down={@correction == :upside_down}
      class.half-turn={@correction == :half_turn}
      class.quarter-counterclockwise={@correction == :quarter_counterclockwise}
      class.quarter-clockwise={@correction == :quarter_clockwise}
    >
      for i, shape in sketch.drawing key i {
        <g class="part" class.picked={@picked.any(at => report.partners[at] == i)}>
          <DrawnOval shape={shape}/>
        </g>
      }
    </g>
    // These belong to the drawing as it was judged, so they wait until a mirrored or turned one is
    // put back.
    if @is_as_judged { <Ties report={report} picked={@picked}/> }
    for remark in remarks(report) {
      if remark.number > report.sections.size and not @is_as_judged { continue }
      <g
        class="pin part"
        class.picked={@picked.has(remark.number - 1)}
        transform="translate({remark.spot.x} {remark.spot.y})"
      >
        <circle r="2.1"/>
        <text>"{remark.number}"</text>
      </g>
    }
  </svg>
}

pub view TrueShape(section: Section) {
  <g class="truth tissue-{section.tissue.name}">
    <polygon class="wall" points={points_of(section.outline)}/>
    if section.tissue.is_hollow {
      <polygon class="lumen" points={points_of(section.outline_scaled(lumen_share))}/>
    }
  </g>
}

// A line joins each true shape to the drawn one that was matched to it.
view Ties(report: Report, picked: List<Int>) {
  for at, section in report.sections key at {
    shape = report.shape_for(at) else continue
    <line
      class="tie part"
      class.picked={picked.has(at)}
      x1={section.oval.center.x}
      y1={section.oval.center.y}
      x2={shape.oval.center.x}
      y2={shape.oval.center.y}
    />
  }
}

pub view Feedback(report: Report, edit is_put_back: Bool, edit chosen: Relationship?) {
  live lost = worst_relationships(report)

  // The sheet shows the drawing as it was measured, so that it agrees with the sentence.
  fn choose(relationship: Relationship) {
    if @chosen == relationship {
      @chosen = none
      return
    }

    @chosen = relationship
    @is_put_back = report.is_turned()
    Window.scroll_into_view("answer")
  }

  <h2 class="headline" class.perfect={report.is_perfect()} tabindex="-1" autofocus>
    {headline(report)}
  </h2>
  if report.reorientation is not none {
    <div class="mirror-note">
      <p>
        if report.is_turned() {
          "You took another edge for the top. It’s the heavy one, marked TOP. Turned back, you have {score(report)}."
        } else {
          "You drew the other face of the cut. This one is seen from {session.question.plane.side().name}, where the eyes are. Flipped back, you have {score(report)}."
        }
      </p>
      <label>
        <input type="checkbox" role="switch" checked={edit @is_put_back}/>
        if report.is_turned() { "Turn my drawing back" } else { "Flip my drawing back" }
      </label>
    </div>
  }
  if not @lost.is_empty() {
    <div class="relationships" role="group" aria-label="What you flipped or flattened">
      for i, relationship in @lost key i {
        <button
          class="plain"
          aria-pressed={@chosen == relationship}
          on.click={choose(relationship)}
        >
          {sentence_on(report, relationship)}
        </button>
      }
      <p class="caption">"Choose a sentence to pick out its shapes."</p>
    </div>
  }
  <ol class="remarks">
    for remark in remarks(report) {
      <li class="tissue-{remark.tissue.name}" class.right={remark.is_right}>
        <span class="count">"{remark.number}"</span>
        <p><b>"{remark.title}."</b> " {remark.words}"</p>
        if remark.is_right { <Icon name={icons.check}/> } else { <Icon name={icons.x}/> }
      </li>
    }
  </ol>
}
