// What the signs on the field say.
import ./camera
import ./colors { Color }
import ../formations/layout { Post }
import ../rules/question { Question }
import ../rules/scene { Scene }
import ../rules/survey { Survey }

pub data Sign { post: Post, label: Text, count: Size, percent: Text, color: Color? }

// How wide a sign may be, in the picture's units.
pub fn Sign.room(self) -> F64 {
  pixel = camera.project(@post.at)
  if @post.width is some(inches) { return inches * pixel.scale }
  if @post.side == :left { pixel.x } else { camera.width - pixel.x }
}

pub fn for_scene(shown: Scene, asked: Survey) -> List<Sign> {
  questions = shown.chart.questions()
  counts = shown.grouping.counts()
  shown.layout.posts.map(post => match post.subject {
    :answer(position) => for_answer(post, asked.questions[questions[0]], position)
    :crossed_answer(position) => Sign {
      ..for_answer(post, asked.questions[questions[1]], position),
      color: none,
    }
    :group(group) => Sign {
      post,
      label: shown.grouping.labels[group].words(),
      count: counts[group],
      percent: percent(counts[group], asked.names.size),
      color: none,
    }
  })
}

fn for_answer(post: Post, asked: Question, position: Size) -> Sign {
  (given, count) = (asked.answers[position], asked.counts()[position])
  color = colors.for_answer(given, position)
  Sign { post, label: given.label(), count, percent: percent(count, asked.picks.size), color }
}

// Rounding never turns somebody into 0%, or nearly everybody into 100%.
pub fn percent(part: Int, whole: Int) -> Text {
  match (200 * part + whole) / (2 * whole) {
    0 if part > 0 => "<1%"
    100 if part < whole => ">99%"
    rounded => "{rounded}%"
  }
}

expect percent(2, 3) == "67%" and percent(1, 3) == "33%" and percent(3, 3) == "100%"
expect percent(0, 600) == "0%" and percent(1, 600) == "<1%" and percent(599, 600) == ">99%"
