// Draws how the hours of a record's accepted courses flow into its subjects.
import ../../src/standing { Standing }
import ./flow_layout { Bar }
import ./words

// A bar on the right, which is a subject or else the spare hours.
data Target { name: Text, caption: Text, hours: Int, filled: Int, is_spare: Bool = false }

fn targets_of(standing: Standing) -> List<Target> {
  var targets = standing.subjects.map(subject => {
    filled = subject.required - subject.missing
    Target {
      name: subject.name,
      caption: "{filled} of {subject.required}",
      hours: subject.required,
      filled,
    }
  })

  spare = standing.totals.spare
  if spare > 0 {
    targets.push(Target {
      name: "Spare",
      caption: words.hours(spare),
      hours: spare,
      filled: spare,
      is_spare: true,
    })
  }

  targets
}

pub view FlowChart(standing: Standing) {
  live accepted = standing.courses.filter(line => line.course.status is :accepted(_))
  live targets = targets_of(standing)
  live flow = flow_layout.lay_out(
    @accepted.map(line => line.placed + [line.course.details.hours - line.placed.sum()]),
    @targets.map(target => target.hours),
  )

  <div class="chart" style.height="{@flow.height}px">
    <ul class="sources">
      for i, line in @accepted key line.course.id {
        details = line.course.details
        <Node bar={@flow.sources[i]} name={details.title} caption={words.hours(details.hours)}/>
      }
    </ul>
    <svg
      viewBox="0 0 100 {@flow.height}"
      preserveAspectRatio="none"
      role="img"
      aria-label="The same hours as in the table of courses"
    >
      for ribbon in @flow.ribbons key (ribbon.source, ribbon.target) {
        title = @accepted[ribbon.source].course.details.title
        target = @targets[ribbon.target]
        <path
          class="subject-{ribbon.target}"
          class.spare={target.is_spare}
          d={ribbon.path()}
          data-tip="{title} → {target.name}: {words.hours(ribbon.hours)}"
        />
      }
    </svg>
    <ul class="targets">
      for i, target in @targets key i {
        <Node
          bar={@flow.targets[i]}
          name={target.name}
          caption={target.caption}
          percent={100.0 * F64(target.filled) / F64(max(1, target.hours))}
          class="subject-{i}"
          class.spare={target.is_spare}
        />
      }
    </ul>
  </div>
}

view Node(bar: Bar, name: Str, caption: Str, percent: F64 = 100.0, ...li) {
  <li style.top="{bar.top}px" style.height="{bar.height}px" ...>
    <span class="bar"><span style.height="{percent}%"></span></span>
    <span class="words"><b>{name}</b><small>{caption}</small></span>
  </li>
}
